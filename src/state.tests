// These tests break each rule in `State.rules` on purpose. The mutations never do, so nothing else
// would notice if a rule were weakened or removed.
import ./purchases { bought }

// Returns whether the rules let `user_id` make this edit to `before`.
fn allows(before: State, user_id: Str, make_edit: fn(edit State)) -> Bool {
  var after = copy before, tx = saved_state.fake_tx(user_id, Moment.epoch())
  make_edit(edit after)
  saved_state.run_rules(before, after, edit tx)
  tx.broken_rule is none
}

test "nobody sets someone else's name" {
  expect allows(State {}, "ann", db => db.names.put("ann", "Ann"))
  expect not allows(State {}, "bo", db => db.names.put("ann", "Ann"))
}

test "only its buyer changes a private purchase" {
  var before = State {}
  before.purchases.put(("ann", "1"), Private("ann", bought("Milk", 2.50)))
  (user, id) = (each("ann", "bo"), each("1", "2"))
  tea = Private("ann", bought("Tea", 4.00))
  expect allows(before, user, db => db.purchases.put(("ann", id), tea)) == (user == "ann")
  expect allows(before, user, db => db.purchases.remove(("ann", "1"))) == (user == "ann")
}
