// These tests break each rule in `State.rules` on purpose. The mutations never do, so nothing else
// would notice if a rule were weakened or removed.
import ../share/split { Percent, Shares }
import ./imports { usual_choices }
import ./model/expense { Agreement, Move, Step }
import ./model/standing_rule { Ending, Terms }
import ./months { march }
import ./purchases { bought }

// Every change here is made at this time.
const today = Moment.epoch()

// Returns the first rule that `user_id` would break by making this edit to `before`.
fn broken_rule(before: State, user_id: Str, make_edit: fn(edit State)) -> Text? {
  var after = copy before, tx = saved_state.fake_tx(user_id, today)
  make_edit(edit after)
  saved_state.run_rules(before, after, edit tx)
  tx.broken_rule.map(rule => "{rule.text()}")
}

fn allows(before: State, user_id: Str, make_edit: fn(edit State)) -> Bool {
  broken_rule(before, user_id, make_edit) is none
}

fn person(id: Str) -> Person { Person { name: "Someone", email: "{id}@example.com" } }

fn private_row(
  owner: Str,
  purchase: Purchase,
  was_taken_back: Bool = false,
) -> Private<PrivatePurchase> {
  Private(owner, PrivatePurchase { purchase, was_taken_back })
}

const to_bo = Invitation { email: "bo@example.com", currency: :usd }
const ann_and_bo = Household { first: "ann", second: "bo", currency: :usd }

// Ann, Bo and Mal have joined, and Ann has invited Bo.
fn invited_state() -> State {
  var db = State {}
  for id in ["ann", "bo", "mal"] { db.people.put(id, person(id)) }
  db.invitations.put("ann", to_bo)
  db
}

const accepted_by_bo = Invitation { ..to_bo, accepted_by: "bo" }

fn accepted_state() -> State {
  var db = invited_state()
  db.invitations.put("ann", accepted_by_bo)
  db
}

fn paired_state() -> State {
  var db = invited_state()
  db.households.put("home", ann_and_bo)
  db
}

test "nobody sets someone else's name or address" {
  user = each("ann", "bo")
  expect allows(State {}, user, db => db.people.put("ann", person("ann"))) == (user == "ann")
}

test "nobody takes on another address, and with it someone else's invitations" {
  renamed = Person { ..person("mal"), name: "Malcolm" }
  expect allows(invited_state(), "mal", db => db.people.put("mal", renamed))
  expect not allows(invited_state(), "mal", db => db.people.put("mal", person("bo")))
  expect not allows(invited_state(), "mal", db => db.people.remove("mal"))
}

test "nobody invites in someone else's name" {
  (before, user) = (invited_state(), each("ann", "bo", "mal"))
  to_mal = Invitation { ..to_bo, email: "mal@example.com" }
  expect allows(before, user, db => db.invitations.put("ann", to_mal)) == (user == "ann")
  expect allows(before, user, db => db.invitations.remove("ann")) == (user != "mal")
}

test "only whoever is invited accepts, and only on the invitation's terms" {
  expect who_may(invited_state(), db => db.invitations.put("ann", accepted_by_bo)) == "bo"
  for before in [invited_state(), accepted_state()] {
    for forged in [
      Invitation { ..to_bo, accepted_by: "mal" },
      Invitation { ..accepted_by_bo, currency: :eur },
      Invitation { ..accepted_by_bo, email: "mal@example.com" },
    ] {
      expect who_may(before, db => db.invitations.put("ann", forged)) == ""
    }
  }
}

test "a household comes from its inviter's yes to whoever accepted, and never changes" {
  with_mal = Household { ..ann_and_bo, second: "mal" }
  expect who_may(accepted_state(), db => db.households.put("home", ann_and_bo)) == "ann"
  expect who_may(invited_state(), db => db.households.put("home", ann_and_bo)) == ""
  for before in [invited_state(), accepted_state(), paired_state()] {
    expect who_may(before, db => db.households.put("home", with_mal)) == ""
  }

  expect who_may(paired_state(), db => db.households.remove("home")) == ""
}

test "a household has its invitation's currency" {
  in_euros = Household { ..ann_and_bo, currency: :eur }
  expect who_may(accepted_state(), db => db.households.put("home", in_euros)) == ""
}

test "only its buyer changes a private purchase" {
  var before = State {}
  before.purchases.put(("ann", "1"), private_row("ann", bought("Milk", 2.50)))
  (user, id) = (each("ann", "bo"), each("1", "2"))
  tea = private_row("ann", bought("Tea", 4.00))
  expect allows(before, user, db => db.purchases.put(("ann", id), tea)) == (user == "ann")
  expect allows(before, user, db => db.purchases.remove(("ann", "1"))) == (user == "ann")
}

test "a purchase is filed under its owner" {
  before = state_with(offered())
  (tea, answer) = (private_row("bo", bought("Tea", 4.00)), Private("bo", countered()))
  misfiled = "a purchase is filed under its owner"
  expect broken_rule(before, "bo", db => db.purchases.put(("ann", "2"), tea)) == misfiled
  expect broken_rule(before, "bo", db => db.expenses.put(key, answer)) == misfiled
  expect misfiled == broken_rule(state_with(accepted()), "ann", db => {
    save(edit db, none)
    db.take_backs.put(key, Private("ann", market_record))
  })
}

test "a change to a private purchase leaves no trace in any other table" {
  before = ready_for_traces()
  place = each("people", "invitations", "households", "expenses", "repayments", "rules")
  expect allows(before, "bo", db => leave_trace(edit db, place))
  broken = broken_rule(before, "bo", db => {
    db.purchases.put(("bo", "1"), private_row("bo", bought("Ring", 900.00)))
    leave_trace(edit db, place)
  })

  expect broken == "a private change leaves no trace elsewhere"
}

test "an import leaves no trace in any table that a partner can see" {
  before = ready_for_traces()
  place = each("people", "invitations", "households", "expenses", "repayments", "rules")
  is_a_row = each(true, false)
  expect "a private change leaves no trace elsewhere" == broken_rule(before, "bo", db => {
    if is_a_row {
      db.imported.put(("bo", "coffee"), 1)
    } else {
      db.import_choices.put("bo", usual_choices)
    }

    leave_trace(edit db, place)
  })
}

test "nobody forgets what was imported, or imports for someone else" {
  var before = paired_state()
  before.imported.put(("ann", "coffee"), 2)
  expect who_may(before, db => db.imported.put(("ann", "coffee"), 3)) == "ann"
  expect who_may(before, db => db.imported.put(("ann", "coffee"), 1)) == ""
  expect who_may(before, db => db.imported.remove(("ann", "coffee"))) == ""
  expect who_may(before, db => db.import_choices.put("ann", usual_choices)) == "ann"
}

// Bo could make a move in each table.
fn ready_for_traces() -> State {
  var db = state_with(offered())
  db.invitations.put("mal", to_bo)
  db.invitations.put("bo", Invitation { ..to_bo, email: "mal@example.com", accepted_by: "mal" })
  db
}

fn leave_trace(edit db: State, place: Str) {
  match place {
    "people" => db.people.put("bo", Person { ..person("bo"), name: "Big spender" })
    "invitations" => db.invitations.remove("mal")
    "households" => db.households.put("new", Household { ..ann_and_bo, first: "bo", second: "mal" })
    "expenses" => save(edit db, countered())
    "repayments" => db.repayments.put(key, from_bo)
    else => db.standing_rules.put(key, unsigned)
  }
}

// ## Purchases that have been put forward

const key: (Text, Text) = ("home", "1")
const halves = Agreement { split: :percent(50), at: today }

// Ann has offered to go halves.
fn offered() -> Expense {
  expense.proposed(bought("Market", 80.00), :first, :percent(50), "", today)
}

fn accepted() -> Expense { offered().accepted(:second, today) }
fn countered() -> Expense { offered().countered(:second, :percent(100), "", today) }

fn agreed_on(agreement: Agreement) -> Expense { Expense { ..accepted(), agreed: agreement } }

// Lists those whom the rules let make this edit.
fn who_may(before: State, make_edit: fn(edit State)) -> Text {
  ["ann", "bo", "mal"].filter(user => allows(before, user, make_edit)).join(" ")
}

const takes_both = "a split takes both partners"

// Several rules judge these rows, so this also expects that a partner who's refused is refused by
// `takes_both`. Otherwise another rule could hide that it had been weakened.
fn who_may_change(was: Expense?, now: Expense?) -> Text {
  before = state_with(was)
  for user in ["ann", "bo"] {
    expect (broken_rule(before, user, db => save(edit db, now)) else takes_both) == takes_both
  }

  who_may(before, db => save(edit db, now))
}

fn state_with(saved: Expense?) -> State {
  var db = paired_state()
  save(edit db, saved)
  db
}

// While there's no shared row, the purchase is on the keeper's private list.
fn save(edit db: State, saved: Expense?, keeper: Str = "ann") {
  if saved is some(row) {
    db.expenses.put(key, Private("home", row))
    db.purchases.remove((keeper, "1"))
  } else {
    own = private_row(keeper, offered().purchase, was_taken_back: db.expenses.has(key))
    db.expenses.remove(key)
    db.purchases.put((keeper, "1"), own)
  }
}

// Like `who_may_change`, where each user moves the purchase to or from their own private list.
fn who_may_move(was: Expense?, now: Expense?) -> Text {
  allowed = ["ann", "bo", "mal"].filter(user => {
    var before = paired_state()
    save(edit before, was, keeper: user)
    broken = broken_rule(before, user, db => save(edit db, now, keeper: user))
    expect (broken else takes_both) == takes_both
    broken is none
  })

  allowed.join(" ")
}

test "only its buyer puts a purchase forward or takes it back, and nobody alters it" {
  expect who_may_move(none, offered()) == "ann"
  expect who_may_move(offered(), none) == "ann"
  dearer = Expense { ..countered(), purchase: bought("Market", 800.00) }
  expect who_may_change(offered(), dearer) == ""
  expect who_may_change(offered(), Expense { ..countered(), buyer: :second }) == ""
}

test "nobody makes an offer in their partner's name" {
  expect who_may_change(offered(), countered()) == "bo"
}

test "an agreement comes from accepting the other's offer, and lasts" {
  all_bos = Agreement { ..halves, split: :percent(0) }
  expect who_may_change(offered(), accepted()) == "bo"
  expect who_may_change(offered(), agreed_on(all_bos)) == ""
  expect who_may_move(none, accepted()) == ""
  expect who_may_change(accepted(), agreed_on(all_bos)) == ""
  expect who_may_change(accepted(), offered()) == ""
}

test "what a rule settled can only be undone alone in its first 168 hours" {
  age = each(0s, 168h - 1ms, 168h, 9000h)
  was = offered().settled_by_rule("1", today - age)
  undone = Expense { ..was.countered(:second, :percent(100), "", today), agreed: none }
  expect who_may_change(was, undone) == if age < 168h { "bo" } else { "" }
}

test "its buyer can never undo it alone" {
  was = offered().settled_by_rule("1", today)
  proposal = was.countered(:first, :percent(100), "", today)
  expect who_may_change(was, proposal) == "ann"
  expect who_may_change(was, Expense { ..proposal, agreed: none }) == ""
}

test "nobody shortens or stretches that week by misdating it" {
  expect who_may_move(none, offered().settled_by_rule("1", today + each(-1h, 1h))) == ""
}

// ## Putting forward and taking back

// Whether Ann's move, followed by `slip`, is refused for losing, doubling or altering a purchase.
fn is_mismoved(was: Expense?, now: Expense?, slip: fn(edit State)) -> Bool {
  var before = state_with(was)
  keep_private(edit before, "twin", offered().purchase)
  broken = broken_rule(before, "ann", db => {
    save(edit db, now)
    slip(edit db)
  })

  broken == "a purchase is either private or put forward"
}

fn keep_private(edit db: State, id: Str, purchase: Purchase) {
  db.purchases.put(("ann", id), private_row("ann", purchase))
}

test "putting forward moves each purchase, unchanged" {
  dearer = Private("home", Expense { ..offered(), purchase: bought("Market", 800.00) })
  again = Private("home", offered())
  expect not is_mismoved(none, offered(), _ => {})
  expect is_mismoved(none, offered(), db => keep_private(edit db, "1", offered().purchase))
  expect is_mismoved(none, offered(), db => db.purchases.remove(("ann", "twin")))
  expect is_mismoved(none, offered(), db => db.expenses.put(key, dearer))
  expect is_mismoved(none, offered(), db => db.expenses.put(("home", "2"), again))
  for (second, is_altered) in [(again, false), (dearer, true)] {
    expect is_altered == is_mismoved(none, offered(), db => {
      db.purchases.remove(("ann", "twin"))
      db.expenses.put(("home", "2"), second)
    })
  }
}

test "of two purchases that go forward together, one doesn't take the other's place" {
  var before = state_with(none)
  keep_private(edit before, "tea", bought("Tea", 4.00))
  expect "a purchase is either private or put forward" == broken_rule(before, "ann", db => {
    save(edit db, offered())
    db.purchases.remove(("ann", "tea"))
    db.expenses.put(("home", "2"), Private("home", offered()))
  })
}

test "taking back moves one purchase, unchanged" {
  expect not is_mismoved(offered(), none, _ => {})
  expect is_mismoved(offered(), none, db => db.purchases.remove(("ann", "1")))
  expect is_mismoved(offered(), none, db => keep_private(edit db, "2", offered().purchase))
  for id in ["1", "twin"] {
    expect is_mismoved(offered(), none, db => keep_private(edit db, id, bought("Market", 8.00)))
  }
}

const market_record = TakeBack {
  purchase: bought("Market", 80.00),
  buyer: :first,
  shares: Shares { buyer: 40.00, partner: 40.00 },
  at: today,
}

const leaves_record = "taking back what counts leaves a lasting record"

fn may_take_back(was: Expense, leaving: TakeBack?) -> Bool {
  broken = broken_rule(state_with(was), "ann", db => {
    save(edit db, none)
    if leaving is some(record) { db.take_backs.put(key, Private("home", record)) }
  })

  expect (broken else leaves_record) == leaves_record
  broken is none
}

test "taking back leaves a true record if the purchase counted, and none if it didn't" {
  expect may_take_back(offered(), none) and not may_take_back(offered(), market_record)
  counting = each(accepted(), accepted().countered(:second, :percent(100), "", today))
  expect may_take_back(counting, market_record) and not may_take_back(counting, none)
  for false_record in [
    TakeBack { ..market_record, purchase: bought("Gift", 80.00) },
    TakeBack { ..market_record, buyer: :second },
    TakeBack { ..market_record, shares: Shares { buyer: 80.00, partner: 0 } },
    TakeBack { ..market_record, at: today + 1h },
  ] {
    expect not may_take_back(counting, false_record)
  }
}

test "nobody changes, removes or invents a record" {
  (user, record) = (each("ann", "bo", "mal"), Private("home", market_record))
  var before = state_with(each(none, some(accepted())))
  expect broken_rule(before, user, db => db.take_backs.put(key, record)) == leaves_record

  before.take_backs.put(key, record)
  altered = Private("home", TakeBack { ..market_record, buyer: :second })
  expect broken_rule(before, user, db => db.take_backs.put(key, altered)) == leaves_record
  expect broken_rule(before, user, db => db.take_backs.remove(key)) == leaves_record
}

// ## The conversation

// Whether the rule about conversations is the one that stops Bo from saving these steps.
fn is_misreported(was: Expense, now: Expense, steps: List<Step>) -> Bool {
  broken_rule(state_with(was), "bo", db => save(edit db, Expense { ..now, steps }))
    == "a conversation says who did what"
}

test "a move adds one step, and leaves the earlier ones alone" {
  (was, now) = (offered(), countered())
  (anns, bos) = (now.steps[0], now.steps[1])
  expect not is_misreported(was, now, [anns, bos])
  expect is_misreported(was, now, [Step { ..anns, note: "I'll pay next time" }, bos])
  expect is_misreported(was, now, [])
  expect is_misreported(was, now, [anns])
  expect is_misreported(was, now, [bos])
  expect is_misreported(was, now, [anns, bos, bos])
}

test "a step has the name, the time, the move and the split of what was done" {
  reopened = accepted().countered(:first, :percent(0), "", today)
  (was, now) = each(
    (offered(), countered()),
    (offered(), accepted()),
    (reopened, reopened.kept_as_agreed(:second, today)),
  )

  step = now.steps[was.steps.size]
  expect is_misreported(was, now, was.steps + [Step { ..step, by: :first }])
  expect is_misreported(was, now, was.steps + [Step { ..step, at: today + 1h }])
  expect is_misreported(was, now, was.steps + [Step { ..step, split: :percent(1) }])
  for move in Move.all {
    expect is_misreported(was, now, was.steps + [Step { ..step, move }]) == (move != step.move)
  }
}

test "an agreement isn't misdated, or made by a step that says it's an offer" {
  misdated = agreed_on(Agreement { ..halves, at: today + 1h })
  expect is_misreported(offered(), misdated, accepted().steps)
  expect is_misreported(offered(), Expense { ..countered(), agreed: halves }, countered().steps)
}

test "no step is added when nothing was done" {
  was = each(offered(), accepted())
  for move in Move.all {
    step = Step { by: :second, move, split: :percent(50), at: today }
    expect is_misreported(was, was, was.steps + [step])
  }
}

test "an offer leaves room for its answer within 100 steps" {
  size = each(98, 99)
  was = Expense { ..offered(), steps: List.filled_by(size, _ => offered().steps[0]) }
  now = Expense { ..countered(), steps: was.steps + [countered().steps[1]] }
  expect allows(state_with(was), "bo", db => save(edit db, now)) == (size == 98)
}

// ## Standing rules

const unsigned = StandingRule { terms: Terms { category: :groceries, first_percent: 60 } }
const signed_by_ann = unsigned.signed(:first, today)
const signed_by_both = signed_by_ann.signed(:second, today)
const ended = StandingRule { ..signed_by_both, ended: Ending { by: :first, at: today } }

fn who_may_save_rule(was: StandingRule?, now: StandingRule) -> Text {
  var before = paired_state()
  if was is some(rule) { before.standing_rules.put(key, rule) }
  who_may(before, db => db.standing_rules.put(key, now))
}

test "nobody signs for their partner, changes a rule's terms or revives it" {
  expect who_may_save_rule(none, signed_by_ann) == "ann"
  expect who_may_save_rule(signed_by_ann, signed_by_both) == "bo"
  expect who_may_save_rule(none, signed_by_both) == ""
  expect who_may_save_rule(ended, signed_by_both) == ""
  all_bos = Terms { category: :groceries, first_percent: 0 }
  expect who_may_save_rule(signed_by_both, StandingRule { ..signed_by_both, terms: all_bos }) == ""
}

test "either partner ends a rule, in their own name and at the true time" {
  by_bo = Ending { by: :second, at: today }
  misdated = Ending { ..by_bo, at: today + 1h }
  expect who_may_save_rule(signed_by_both, ended) == "ann"
  expect who_may_save_rule(signed_by_both, StandingRule { ..ended, ended: by_bo }) == "bo"
  expect who_may_save_rule(none, StandingRule { ..unsigned, ended: by_bo }) == "bo"
  expect who_may_save_rule(signed_by_both, StandingRule { ..ended, ended: misdated }) == ""
}

test "nobody ends a rule by erasing their own signature" {
  half_signed = unsigned.signed(each(Side.first, Side.second), today)
  expect who_may_save_rule(signed_by_both, half_signed) == ""
}

// Ann puts forward some groceries, and says that `rule` has settled them.
fn settles(rule: StandingRule?, anns_percent: Percent = 60) -> Bool {
  var before = state_with(none)
  if rule is some(saved) { before.standing_rules.put(key, saved) }
  proposal = expense.proposed(offered().purchase, :first, :percent(anns_percent), "", today)
  allows(before, "ann", db => save(edit db, proposal.settled_by_rule(key.1, today)))
}

test "no standing rule applies until both have signed, and then only on its terms" {
  expect settles(signed_by_both)
  expect not settles(none)
  expect not settles(each(unsigned, signed_by_ann, unsigned.signed(:second, today), ended))
  expect not settles(signed_by_both, anns_percent: 40)
  for_pets = Terms { category: :pets, first_percent: 60 }
  expect not settles(StandingRule { ..signed_by_both, terms: for_pets })
}

test "a purchase that's taken back is saved as such, stays so, and isn't settled by a rule" {
  overrides = "no rule settles what was taken back"
  (market, edited) = (offered().purchase, bought("Big shop", 79.00))
  var before = state_with(offered())
  before.standing_rules.put(key, signed_by_both)
  expect overrides == broken_rule(before, "ann", db => {
    save(edit db, none)
    keep_private(edit db, "1", market)
  })

  save(edit before, none)
  still_taken_back = private_row("ann", edited, was_taken_back: true)
  expect allows(before, "ann", db => db.purchases.put(("ann", "1"), still_taken_back))
  for id in ["1", "another"] {
    expect overrides == broken_rule(before, "ann", db => {
      db.purchases.remove(("ann", "1"))
      keep_private(edit db, id, edited)
    })
  }

  again = expense.proposed(market, :first, :percent(60), "", today)
  expect allows(before, "ann", db => save(edit db, again))
  settled = again.settled_by_rule(key.1, today)
  expect overrides == broken_rule(before, "ann", db => save(edit db, settled))
}

test "a rule settles only as many purchases that are alike as were never taken back" {
  market = offered().purchase
  var before = state_with(none)
  before.standing_rules.put(key, signed_by_both)
  before.purchases.put(("ann", "2"), private_row("ann", market, was_taken_back: true))
  proposal = expense.proposed(market, :first, :percent(60), "", today)
  settled = proposal.settled_by_rule(key.1, today)
  second = each(copy proposal, copy settled)
  broken = broken_rule(before, "ann", db => {
    save(edit db, settled)
    db.purchases.remove(("ann", "2"))
    db.expenses.put(("home", "2"), Private("home", second))
  })

  expect broken
    == if second == settled { some("no rule settles what was taken back") } else { none }
}

// ## Repayments

const from_bo = Repayment {
  month: march,
  sender: :second,
  amount: 5.00,
  at: today,
  arrival: :waiting,
}

const received = Repayment { ..from_bo, arrival: :confirmed, is_recorded_by_receiver: true }

fn who_may_change_repayment(was: Repayment?, now: Repayment?) -> Text {
  var before = paired_state()
  if was is some(row) { before.repayments.put(key, row) }
  who_may(before, db => {
    if now is some(row) { db.repayments.put(key, row) } else { db.repayments.remove(key) }
  })
}

test "only its receiver confirms a repayment, and only its sender removes it" {
  confirmed = Repayment { ..from_bo, arrival: :confirmed }
  expect who_may_change_repayment(none, received) == "ann"
  expect who_may_change_repayment(from_bo, confirmed) == "ann"
  expect who_may_change_repayment(from_bo, Repayment { ..confirmed, amount: 1.00 }) == ""
  expect who_may_change_repayment(confirmed, from_bo) == ""
  expect who_may_change_repayment(from_bo, none) == "bo"
  expect who_may_change_repayment(confirmed, none) == "bo"
}

test "only its receiver says that a repayment didn't arrive, and neither answer is changed" {
  (missing, confirmed) =
    (Repayment { ..from_bo, arrival: :missing }, Repayment { ..from_bo, arrival: :confirmed })
  expect who_may_change_repayment(from_bo, missing) == "ann"
  expect who_may_change_repayment(from_bo, Repayment { ..missing, amount: 1.00 }) == ""
  expect who_may_change_repayment(each(none, some(confirmed)), missing) == ""
  expect who_may_change_repayment(missing, each(from_bo, confirmed)) == ""
  expect who_may_change_repayment(missing, none) == "bo"
}

test "a receiver who recorded a repayment can remove it for less than 15 minutes" {
  age = each(0s, 15m - 1ms, 15m, 9000h)
  expect who_may_change_repayment(Repayment { ..received, at: today - age }, none)
    == if age < 15m { "ann bo" } else { "bo" }
}

test "a repayment says who really recorded it, and when" {
  expect who_may_change_repayment(none, from_bo) == "bo"
  expect who_may_change_repayment(none, Repayment { ..from_bo, arrival: :confirmed }) == ""
  expect who_may_change_repayment(from_bo, received) == ""
  postdated = Repayment { ..received, at: today + 1h }
  expect who_may_change_repayment(each(none, some(received)), postdated) == ""
}

// ## Limits

// The tables in which one person can add many rows.
type Growing = purchases | expenses | take_backs | repayments | standing_rules

// Adds a row as Ann would, where this id has a purchase for her to put forward, and one to take
// back.
fn add_row(edit db: State, growing: Growing, id: Str) {
  match growing {
    :purchases => keep_private(edit db, "new {id}", offered().purchase)
    :expenses => {
      db.purchases.remove(("ann", id))
      db.expenses.put(("home", id), Private("home", offered()))
    }
    :take_backs => {
      if db.expenses.has(("home", "agreed {id}")) {
        db.expenses.remove(("home", "agreed {id}"))
        own = private_row("ann", offered().purchase, was_taken_back: true)
        db.purchases.put(("ann", "back {id}"), own)
      }

      db.take_backs.put(("home", "agreed {id}"), Private("home", market_record))
    }
    :repayments => db.repayments.put(("home", id), received)
    :standing_rules =>
      db.standing_rules.put(("home", id), StandingRule { ..unsigned, ended: ended.ended })
  }
}

test "nobody adds to a table in which they have 20,000 rows, and that hinders nothing else" {
  set_time_limit(120s)
  full = each(Growing.all)
  var before = paired_state()
  for id in ["last", "extra"] {
    keep_private(edit before, id, offered().purchase)
    before.expenses.put(("home", "agreed {id}"), Private("home", accepted()))
  }

  for i in (if full is :purchases | :expenses { 2 } else { 0 })..19_999 {
    add_row(edit before, full, "{i}")
  }

  expect allows(before, "ann", db => add_row(edit db, full, "last"))

  add_row(edit before, full, "last")
  for growing in Growing.all {
    expect allows(before, "ann", db => add_row(edit db, growing, "extra")) == (growing != full)
  }

  expect allows(
    before,
    "bo",
    db => db.purchases.put(("bo", "1"), private_row("bo", bought("Tea", 4.00))),
  )
}

test "nobody imports over 40,000 rows, and that doesn't hinder their partner" {
  var before = paired_state()
  before.imported.put(("ann", "coffee"), 39_998)
  expect allows(before, "ann", db => db.imported.put(("ann", "tea"), 2))
  expect broken_rule(before, "ann", db => db.imported.put(("ann", "tea"), 3))?.contains("40,000")
    == true
  expect not allows(before, "ann", db => db.imported.put(("ann", "coffee"), 40_001))
  expect allows(before, "bo", db => db.imported.put(("bo", "tea"), 3))
}
