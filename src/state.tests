// These tests break each rule in `State.rules` on purpose. The mutations never do, so nothing else
// would notice if a rule were weakened or removed.
import ../share/split { Percent }
import ./model/expense { Agreement, Offer }
import ./model/standing_rule { Ending, Terms }
import ./months { march }
import ./purchases { bought }

// Returns whether the rules let `user_id` make this edit to `before`.
fn allows(before: State, user_id: Str, make_edit: fn(edit State)) -> Bool {
  var after = copy before, tx = saved_state.fake_tx(user_id, Moment.epoch())
  make_edit(edit after)
  saved_state.run_rules(before, after, edit tx)
  tx.broken_rule is none
}

fn person(id: Str) -> Person { Person { name: "Someone", email: "{id}@example.com" } }

const to_bo = Invitation { email: "bo@example.com", currency: :usd }
const ann_and_bo = Household { first: "ann", second: "bo", currency: :usd }

// Ann, Bo and Mal have joined, and Ann has invited Bo.
fn invited_state() -> State {
  var db = State {}
  for id in ["ann", "bo", "mal"] { db.people.put(id, person(id)) }
  db.invitations.put("ann", to_bo)
  db
}

fn paired_state() -> State {
  var db = invited_state()
  db.households.put("home", ann_and_bo)
  db
}

test "nobody sets someone else's name or address" {
  user = each("ann", "bo")
  expect allows(State {}, user, db => db.people.put("ann", person("ann"))) == (user == "ann")
}

test "nobody invites in someone else's name" {
  (before, user) = (invited_state(), each("ann", "bo", "mal"))
  to_mal = Invitation { ..to_bo, email: "mal@example.com" }
  expect allows(before, user, db => db.invitations.put("ann", to_mal)) == (user == "ann")
  expect allows(before, user, db => db.invitations.remove("ann")) == (user != "mal")
}

test "a household comes from an accepted invitation, and never changes" {
  user = each("ann", "bo", "mal")
  with_mal = Household { ..ann_and_bo, second: "mal" }
  expect allows(invited_state(), user, db => db.households.put("home", ann_and_bo))
    == (user == "bo")
  expect not allows(invited_state(), user, db => db.households.put("home", with_mal))
  expect not allows(paired_state(), user, db => db.households.put("home", with_mal))
  expect not allows(paired_state(), user, db => db.households.remove("home"))
}

test "a household has its invitation's currency" {
  in_euros = Household { ..ann_and_bo, currency: :eur }
  expect not allows(invited_state(), "bo", db => db.households.put("home", in_euros))
}

test "only its buyer changes a private purchase" {
  var before = State {}
  before.purchases.put(("ann", "1"), Private("ann", bought("Milk", 2.50)))
  (user, id) = (each("ann", "bo"), each("1", "2"))
  tea = Private("ann", bought("Tea", 4.00))
  expect allows(before, user, db => db.purchases.put(("ann", id), tea)) == (user == "ann")
  expect allows(before, user, db => db.purchases.remove(("ann", "1"))) == (user == "ann")
}

// ## Purchases that have been put forward

const key: (Text, Text) = ("home", "1")
const halves = Agreement { split: :percent(50), at: Moment.epoch() }

// Ann has offered to go halves.
fn offered() -> Expense {
  expense.proposed(bought("Market", 80.00), :first, :percent(50), "", Moment.epoch())
}

fn agreed_on(agreement: Agreement) -> Expense {
  Expense { ..offered(), offer: none, agreed: agreement }
}

// Lists those whom the rules let make this edit.
fn who_may(before: State, make_edit: fn(edit State)) -> Text {
  ["ann", "bo", "mal"].filter(user => allows(before, user, make_edit)).join(" ")
}

fn who_may_change(was: Expense?, now: Expense?) -> Text {
  var before = paired_state()
  if was is some(row) { before.expenses.put(key, Private("home", row)) }
  who_may(before, db => {
    if now is some(row) {
      db.expenses.put(key, Private("home", row))
    } else {
      db.expenses.remove(key)
    }
  })
}

test "only its buyer puts a purchase forward or takes it back, and nobody alters it" {
  expect who_may_change(none, offered()) == "ann"
  expect who_may_change(offered(), none) == "ann"
  expect who_may_change(offered(), Expense { ..offered(), purchase: bought("Market", 800.00) })
    == ""
  expect who_may_change(offered(), Expense { ..offered(), buyer: :second }) == ""
}

test "nobody makes an offer in their partner's name" {
  countered = Expense { ..offered(), offer: Offer { by: :second, split: :percent(0) } }
  expect who_may_change(offered(), countered) == "bo"
}

test "an agreement comes from accepting the other's offer, and lasts" {
  all_bos = Agreement { ..halves, split: :percent(0) }
  expect who_may_change(offered(), agreed_on(halves)) == "bo"
  expect who_may_change(offered(), agreed_on(all_bos)) == ""
  expect who_may_change(none, agreed_on(halves)) == ""
  expect who_may_change(agreed_on(halves), agreed_on(all_bos)) == ""
  expect who_may_change(agreed_on(halves), offered()) == ""
}

// ## Standing rules

const unsigned = StandingRule { terms: Terms { category: :groceries, first_percent: 60 } }
const signed_by_ann = unsigned.signed(:first, Moment.epoch())
const signed_by_both = signed_by_ann.signed(:second, Moment.epoch())
const ended = StandingRule { ..signed_by_both, ended: Ending { by: :first, at: Moment.epoch() } }

fn who_may_save_rule(was: StandingRule?, now: StandingRule) -> Text {
  var before = paired_state()
  if was is some(rule) { before.standing_rules.put(key, rule) }
  who_may(before, db => db.standing_rules.put(key, now))
}

test "nobody signs for their partner, changes a rule's terms or revives it" {
  expect who_may_save_rule(none, signed_by_ann) == "ann"
  expect who_may_save_rule(signed_by_ann, signed_by_both) == "bo"
  expect who_may_save_rule(none, signed_by_both) == ""
  expect who_may_save_rule(ended, signed_by_both) == ""
  all_bos = Terms { category: :groceries, first_percent: 0 }
  expect who_may_save_rule(signed_by_both, StandingRule { ..signed_by_both, terms: all_bos }) == ""
}

test "either partner ends a rule, in their own name and at the true time" {
  by_bo = Ending { by: :second, at: Moment.epoch() }
  misdated = Ending { ..by_bo, at: Moment.epoch() + 1h }
  expect who_may_save_rule(signed_by_both, ended) == "ann"
  expect who_may_save_rule(signed_by_both, StandingRule { ..ended, ended: by_bo }) == "bo"
  expect who_may_save_rule(none, StandingRule { ..unsigned, ended: by_bo }) == "bo"
  expect who_may_save_rule(signed_by_both, StandingRule { ..ended, ended: misdated }) == ""
}

test "nobody ends a rule by erasing their own signature" {
  half_signed = unsigned.signed(each(Side.first, Side.second), Moment.epoch())
  expect who_may_save_rule(signed_by_both, half_signed) == ""
}

// Ann puts forward some groceries, and says that `rule` has settled them.
fn settles(rule: StandingRule?, anns_percent: Percent = 60) -> Bool {
  var before = paired_state()
  if rule is some(saved) { before.standing_rules.put(key, saved) }
  by_rule = agreed_on(Agreement { ..halves, split: :percent(anns_percent), rule_id: key.1 })
  allows(before, "ann", db => db.expenses.put(key, Private("home", by_rule)))
}

test "no standing rule applies until both have signed, and then only on its terms" {
  expect settles(signed_by_both)
  expect not settles(none)
  expect not settles(each(unsigned, signed_by_ann, unsigned.signed(:second, Moment.epoch()), ended))
  expect not settles(signed_by_both, anns_percent: 40)
  for_pets = Terms { category: :pets, first_percent: 60 }
  expect not settles(StandingRule { ..signed_by_both, terms: for_pets })
}

// ## Repayments

fn who_may_change_repayment(was: Repayment?, now: Repayment?) -> Text {
  var before = paired_state()
  if was is some(row) { before.repayments.put(key, row) }
  who_may(before, db => {
    if now is some(row) { db.repayments.put(key, row) } else { db.repayments.remove(key) }
  })
}

test "only its receiver confirms a repayment, and then only its sender removes it" {
  from_bo = Repayment {
    month: march,
    sender: :second,
    amount: 5.00,
    at: Moment.epoch(),
    is_confirmed: false,
  }

  confirmed = Repayment { ..from_bo, is_confirmed: true }
  expect who_may_change_repayment(each(none, some(from_bo)), confirmed) == "ann"
  expect who_may_change_repayment(from_bo, Repayment { ..confirmed, amount: 1.00 }) == ""
  expect who_may_change_repayment(confirmed, from_bo) == ""
  expect who_may_change_repayment(from_bo, none) == "ann bo"
  expect who_may_change_repayment(confirmed, none) == "bo"
}
