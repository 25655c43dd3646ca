// These tests break each rule in `State.rules` on purpose. The mutations never do, so nothing else
// would notice if a rule were weakened or removed.
import ./purchases { bought }

// Returns whether the rules let `user_id` make this edit to `before`.
fn allows(before: State, user_id: Str, make_edit: fn(edit State)) -> Bool {
  var after = copy before, tx = saved_state.fake_tx(user_id, Moment.epoch())
  make_edit(edit after)
  saved_state.run_rules(before, after, edit tx)
  tx.broken_rule is none
}

fn person(id: Str) -> Person { Person { name: "Someone", email: "{id}@example.com" } }

const to_bo = Invitation { email: "bo@example.com", currency: :usd }
const ann_and_bo = Household { first: "ann", second: "bo", currency: :usd }

// Ann, Bo and Mal have joined, and Ann has invited Bo.
fn invited_state() -> State {
  var db = State {}
  for id in ["ann", "bo", "mal"] { db.people.put(id, person(id)) }
  db.invitations.put("ann", to_bo)
  db
}

fn paired_state() -> State {
  var db = invited_state()
  db.households.put("home", ann_and_bo)
  db
}

test "nobody sets someone else's name or address" {
  user = each("ann", "bo")
  expect allows(State {}, user, db => db.people.put("ann", person("ann"))) == (user == "ann")
}

test "nobody invites in someone else's name" {
  (before, user) = (invited_state(), each("ann", "bo", "mal"))
  to_mal = Invitation { ..to_bo, email: "mal@example.com" }
  expect allows(before, user, db => db.invitations.put("ann", to_mal)) == (user == "ann")
  expect allows(before, user, db => db.invitations.remove("ann")) == (user != "mal")
}

test "a household comes from an accepted invitation, and never changes" {
  user = each("ann", "bo", "mal")
  with_mal = Household { ..ann_and_bo, second: "mal" }
  expect allows(invited_state(), user, db => db.households.put("home", ann_and_bo))
    == (user == "bo")
  expect not allows(invited_state(), user, db => db.households.put("home", with_mal))
  expect not allows(paired_state(), user, db => db.households.put("home", with_mal))
  expect not allows(paired_state(), user, db => db.households.remove("home"))
}

test "only its buyer changes a private purchase" {
  var before = State {}
  before.purchases.put(("ann", "1"), Private("ann", bought("Milk", 2.50)))
  (user, id) = (each("ann", "bo"), each("1", "2"))
  tea = Private("ann", bought("Tea", 4.00))
  expect allows(before, user, db => db.purchases.put(("ann", id), tea)) == (user == "ann")
  expect allows(before, user, db => db.purchases.remove(("ann", "1"))) == (user == "ann")
}
