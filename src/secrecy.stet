// Proves that no query or write gives away a private purchase or an import. Nothing calls these
// functions. secrecy.tests fails if a route is left out. Pass a route all its arguments, even
// optional ones.
import calls { Edit, Seen }
import time { YearMonth }
import server/backend { Now, Tx, User }
import server/private_rows { Private }
import server/store
import ../share/bank { BankRow, Choices, FileRows }
import ../share/money { Currency }
import ../share/purchase { Purchase }
import ../share/split { Percent, Split }
import ../share/ticked { Ticked }
import ./access
import ./agenda
import ./imports { TickedRow }
import ./model/expense { Note }
import ./model/ledger { Sum }
import ./model/private_purchase { PrivatePurchase }
import ./months { MonthBalance, ShownRepayment }
import ./negotiation
import ./pairing { Acceptance, ReceivedInvitation }
import ./purchases { OwnPurchase }
import ./repayments
import ./repeats
import ./several { Listed, ListedOffer }
import ./shared { Version }
import ./standing_rules { MyTerms, Rule }
import ./state { ImportIndexes, State }
import ./take_backs

// ## Comparing two worlds

// Everybody's private purchases and imports.
pub data Secrets {
  purchases: store.Table<(Text, Text), Private<PrivatePurchase>>,
  imported: store.Table<(Text, Text), Size, store.InMemory, ImportIndexes>,
  import_choices: store.Table<Text, Choices>,
}

fn with_secrets(take db: State, take secrets: Secrets) -> State {
  State {
    ..db,
    purchases: secrets.purchases,
    imported: secrets.imported,
    import_choices: secrets.import_choices,
  }
}

pub type Verdict = ProofOnly<Bool>

type Outcome<T, E> = replied(T) | refused(E)

fn outcome<T, E>(query: fn() -> T fails E) -> Outcome<T, E> {
  :replied(query() catch failure { return :refused(failure) })
}

// Two servers that are about to get the same call. One has `db`, and the other has the same but for
// its secrets, which are `others`.
pub data Worlds { db: State, others: Secrets, tx: Tx }

// Whether a call gets the same answer or the same refusal in both worlds, and leaves them differing
// only where they did before. So no later query or write can tell them apart either.
fn Worlds.agree_on<T, E>(self, call: fn(edit State, edit Tx) -> T fails E) -> Verdict {
  (reply, saved) = run(copy @db, copy @tx, call)
  (other_reply, other_saved) = run(with_secrets(copy @db, copy @others), copy @tx, call)
  proof_only(identical(reply, other_reply) and @are_in_step(saved, other_saved))
}

spec fn Worlds.are_in_step(self, saved: State, other_saved: State) -> Bool {
  identical(saved, State {
    ..other_saved,
    purchases: saved.purchases,
    imported: saved.imported,
    import_choices: saved.import_choices,
  })
    and every key: (Text, Text) {
      if identical(@db.purchases.row(key), @others.purchases.row(key)) {
        identical(saved.purchases.row(key), other_saved.purchases.row(key))
      }
    }
    and every key: (Text, Text) {
      if @db.imported.row(key) == @others.imported.row(key) {
        saved.imported.row(key) == other_saved.imported.row(key)
      }
    }
    and every id: Text {
      if @db.import_choices.row(id) == @others.import_choices.row(id) {
        saved.import_choices.row(id) == other_saved.import_choices.row(id)
      }
    }
}

fn run<T, E>(
  take db: State,
  take tx: Tx,
  call: fn(edit State, edit Tx) -> T fails E,
) -> (Outcome<T, E>, State) {
  // allow(lost-edit): only the reply and the tables are compared.
  reply = outcome(() => call(edit db, edit tx))
  (reply, db)
}

// A write may only depend on the private purchases of the caller's own that it names.
pub spec fn Worlds.agree_about(self, user: User, id: Text) -> Bool {
  identical(@db.purchases.row((user.id, id)), @others.purchases.row((user.id, id)))
}

// An import may also depend on what its caller has imported before.
pub spec fn Worlds.agree_on_imports_of(self, user: User) -> Bool {
  every row: Text {
    @db.imported.row((user.id, row)) == @others.imported.row((user.id, row))
  }
}

// ## Queries that show no secret

// Replace everybody's secrets with any others, and each of these queries gives the same answer or
// the same refusal.
pub fn hides_private_purchases(
  edit db: State,
  take others: Secrets,
  user: User,
  now: Now,
  id: Text,
  month: YearMonth,
) -> Verdict fails nothing {
  claim result

  before = (
    outcome(() => agenda.current(user, db)),
    outcome(() => agenda.open_to_question(user, db, now)),
    outcome(() => months.statement(user, db, month)),
    outcome(() => months.unsettled(user, db)),
    outcome(() => pairing.home(user, db)),
    outcome(() => pairing.progress(user, db)),
    outcome(() => repayments.undoable(user, db, now)),
    outcome(() => repeats.offer_marks(user, db)),
    outcome(() => shared.is_open_to_question(user, db, now, id)),
    outcome(() => shared.one(user, db, id)),
    outcome(() => standing_rules.list(user, db)),
    outcome(() => take_backs.list(user, db, month)),
  )

  db = with_secrets(copy db, others)
  after = (
    outcome(() => agenda.current(user, db)),
    outcome(() => agenda.open_to_question(user, db, now)),
    outcome(() => months.statement(user, db, month)),
    outcome(() => months.unsettled(user, db)),
    outcome(() => pairing.home(user, db)),
    outcome(() => pairing.progress(user, db)),
    outcome(() => repayments.undoable(user, db, now)),
    outcome(() => repeats.offer_marks(user, db)),
    outcome(() => shared.is_open_to_question(user, db, now, id)),
    outcome(() => shared.one(user, db, id)),
    outcome(() => standing_rules.list(user, db)),
    outcome(() => take_backs.list(user, db, month)),
  )

  proof_only(identical(before, after))
}

// ## Queries that show the caller's own
// `purchases.list` is one too, and `access.purchases` has its claim.

// The marks only learn of private purchases from their caller's own list.
pub fn mark_repeats(worlds: Worlds, user: User) -> Verdict fails nothing {
  claim result

  other = with_secrets(copy worlds.db, copy worlds.others)
  if access.purchases(worlds.db, user) != access.purchases(other, user) { return proof_only(true) }
  worlds.agree_on((db, _) => repeats.marks(user, db))
}

// A preview only learns of private purchases from its caller's own list.
pub fn preview_import(worlds: Worlds, user: User, now: Now, rows: FileRows<BankRow>) -> Verdict
    fails nothing {
  proved require worlds.agree_on_imports_of(user)
  claim result

  other = with_secrets(copy worlds.db, copy worlds.others)
  if access.purchases(worlds.db, user) != access.purchases(other, user) { return proof_only(true) }
  worlds.agree_on((db, _) => imports.preview(user, db, now, rows))
}

pub fn last_choices(worlds: Worlds, user: User) -> Verdict fails nothing {
  proved require worlds.db.import_choices.row(user.id) == worlds.others.import_choices.row(user.id)
  claim result

  worlds.agree_on((db, _) => imports.last_choices(user, db))
}

// ## Writes

pub fn add(worlds: Worlds, user: User, purchase: Purchase) -> Verdict fails nothing {
  claim result

  worlds.agree_on((db, tx) => purchases.add(user, edit db, edit tx, purchase))
}

pub fn update(worlds: Worlds, user: User, id: Text, change: Edit<Purchase>) -> Verdict
    fails nothing {
  proved require worlds.agree_about(user, id)
  claim result

  worlds.agree_on((db, tx) => purchases.update(user, edit db, edit tx, id, change))
}

pub fn delete(worlds: Worlds, user: User, seen: Seen<OwnPurchase>) -> Verdict fails nothing {
  proved require worlds.agree_about(user, seen.value.id)
  claim result

  worlds.agree_on((db, _) => purchases.delete(user, edit db, seen))
}

pub fn put_forward(
  worlds: Worlds,
  user: User,
  seen: Seen<OwnPurchase>,
  part: Split,
  note: Note,
) -> Verdict fails nothing {
  proved require worlds.agree_about(user, seen.value.id)
  claim result

  worlds.agree_on((db, tx) => negotiation.put_forward(user, edit db, edit tx, seen, part, note))
}

pub fn accept(worlds: Worlds, user: User, seen: Seen<Version>) -> Verdict fails nothing {
  claim result

  worlds.agree_on((db, tx) => negotiation.accept(user, edit db, edit tx, seen))
}

pub fn counter(worlds: Worlds, user: User, seen: Seen<Version>, part: Split, note: Note) -> Verdict
    fails nothing {
  claim result

  worlds.agree_on((db, tx) => negotiation.counter(user, edit db, edit tx, seen, part, note))
}

pub fn keep_as_agreed(worlds: Worlds, user: User, seen: Seen<Version>) -> Verdict fails nothing {
  claim result

  worlds.agree_on((db, tx) => negotiation.keep_as_agreed(user, edit db, edit tx, seen))
}

pub fn take_back(worlds: Worlds, user: User, seen: Seen<Version>) -> Verdict fails nothing {
  claim result

  worlds.agree_on((db, tx) => negotiation.take_back(user, edit db, edit tx, seen))
}

pub fn invite(worlds: Worlds, user: User, address: Text, currency: Currency) -> Verdict
    fails nothing {
  claim result

  worlds.agree_on((db, tx) => pairing.invite(user, edit db, edit tx, address, currency))
}

pub fn withdraw_invitation(worlds: Worlds, user: User) -> Verdict fails nothing {
  claim result

  worlds.agree_on((db, tx) => pairing.withdraw(user, edit db, edit tx))
}

pub fn accept_invitation(worlds: Worlds, user: User, seen: Seen<ReceivedInvitation>) -> Verdict
    fails nothing {
  claim result

  worlds.agree_on((db, tx) => pairing.accept(user, edit db, edit tx, seen))
}

pub fn confirm_partner(worlds: Worlds, user: User, seen: Seen<Acceptance>) -> Verdict
    fails nothing {
  claim result

  worlds.agree_on((db, tx) => pairing.confirm(user, edit db, edit tx, seen))
}

pub fn decline_invitation(worlds: Worlds, sender_id: Text) -> Verdict fails nothing {
  claim result

  worlds.agree_on((db, tx) => pairing.decline(edit db, edit tx, sender_id))
}

pub fn record_repayment(
  worlds: Worlds,
  user: User,
  seen: Seen<MonthBalance>,
  amount: Sum,
) -> Verdict fails nothing {
  claim result

  worlds.agree_on((db, tx) => repayments.record(user, edit db, edit tx, seen, amount))
}

pub fn confirm_repayment(worlds: Worlds, user: User, id: Text) -> Verdict fails nothing {
  claim result

  worlds.agree_on((db, _) => repayments.confirm(user, edit db, id))
}

pub fn report_missing(worlds: Worlds, user: User, id: Text) -> Verdict fails nothing {
  claim result

  worlds.agree_on((db, _) => repayments.report_missing(user, edit db, id))
}

pub fn remove_repayment(worlds: Worlds, user: User, now: Now, seen: Seen<ShownRepayment>) -> Verdict
    fails nothing {
  claim result

  worlds.agree_on((db, _) => repayments.remove(user, edit db, now, seen))
}

pub fn sign(worlds: Worlds, user: User, terms: MyTerms) -> Verdict fails nothing {
  claim result

  worlds.agree_on((db, tx) => standing_rules.sign(user, edit db, edit tx, terms))
}

pub fn set_aside(worlds: Worlds, user: User, seen: Seen<Rule>) -> Verdict fails nothing {
  claim result

  worlds.agree_on((db, tx) => standing_rules.set_aside(user, edit db, edit tx, seen))
}

pub fn remember_choices(worlds: Worlds, user: User, choices: Choices) -> Verdict fails nothing {
  claim result

  worlds.agree_on((db, _) => imports.remember(user, edit db, choices))
}

// ## Writes that loop
// For each, a lemma shows that the two worlds are still in step after `n` passes of its loop. So
// neither can stop before the other.

pub fn delete_several(worlds: Worlds, user: User, listed: Ticked<OwnPurchase>) -> Verdict
    fails nothing {
  proved require every own in listed { worlds.agree_about(user, own.id) }
  claim result

  (db, other) = (copy worlds.db, with_secrets(copy worlds.db, copy worlds.others))
  verdict = worlds.agree_on((saved, _) => several.delete(user, edit saved, listed))
  proof {
    if several.delete.given(user, db, listed).reaches(0)
        and several.delete.given(user, other, listed).reaches(0) {
      spec here = several.delete.given(user, db, listed).passes()
      spec there = several.delete.given(user, other, listed).passes()
      deletes_in_step(worlds, db, other, user, listed, min(here, there))
      prove here <= there
      prove here >= there
    }
  }

  verdict
}

proof fn deletes_in_step(
  worlds: Worlds,
  db: State,
  other: State,
  user: User,
  listed: Ticked<OwnPurchase>,
  n: Int,
) {
  require worlds.are_in_step(db, other) and every own in listed { worlds.agree_about(user, own.id) }
  require n >= 0
    and several.delete.given(user, db, listed).reaches(n)
    and several.delete.given(user, other, listed).reaches(n)
  decreases n

  spec here = several.delete.given(user, db, listed).after(n).db
  spec there = several.delete.given(user, other, listed).after(n).db
  claim worlds.are_in_step(here, there)
  claim if listed.get(n) is some(next) {
    identical(here.purchases.row((user.id, next.id)), there.purchases.row((user.id, next.id)))
  }

  if n > 0 { deletes_in_step(worlds, db, other, user, listed, n - 1) }
}

pub fn put_several_forward(
  worlds: Worlds,
  user: User,
  listed: Ticked<Listed>,
  percent: Percent,
) -> Verdict fails nothing {
  proved require every item in listed { worlds.agree_about(user, item.own.id) }
  claim result

  (db, other) = (copy worlds.db, with_secrets(copy worlds.db, copy worlds.others))
  verdict =
    worlds.agree_on((saved, tx) => several.put_forward(user, edit saved, edit tx, listed, percent))
  proof {
    if several.put_forward.given(user, db, worlds.tx, listed, percent).reaches(0)
        and several.put_forward.given(user, other, worlds.tx, listed, percent).reaches(0) {
      spec here = several.put_forward.given(user, db, worlds.tx, listed, percent).passes()
      spec there = several.put_forward.given(user, other, worlds.tx, listed, percent).passes()
      puts_forward_in_step(worlds, db, other, user, listed, percent, min(here, there))
      prove here <= there
      prove here >= there
    }
  }

  verdict
}

proof fn puts_forward_in_step(
  worlds: Worlds,
  db: State,
  other: State,
  user: User,
  listed: Ticked<Listed>,
  percent: Percent,
  n: Int,
) {
  require worlds.are_in_step(db, other)
    and every item in listed { worlds.agree_about(user, item.own.id) }
  require n >= 0
    and several.put_forward.given(user, db, worlds.tx, listed, percent).reaches(n)
    and several.put_forward.given(user, other, worlds.tx, listed, percent).reaches(n)
  decreases n

  spec here = several.put_forward.given(user, db, worlds.tx, listed, percent).after(n).db
  spec there = several.put_forward.given(user, other, worlds.tx, listed, percent).after(n).db
  claim worlds.are_in_step(here, there)
  claim identical(
    several.put_forward.given(user, db, worlds.tx, listed, percent).after(n).tx,
    several.put_forward.given(user, other, worlds.tx, listed, percent).after(n).tx,
  )
  claim if listed.get(n) is some(next) {
    identical(
      here.purchases.row((user.id, next.own.id)),
      there.purchases.row((user.id, next.own.id)),
    )
  }

  if n > 0 {
    puts_forward_in_step(worlds, db, other, user, listed, percent, n - 1)
  }
}

pub fn accept_several(worlds: Worlds, user: User, listed: Ticked<ListedOffer>) -> Verdict
    fails nothing {
  claim result

  (db, other) = (copy worlds.db, with_secrets(copy worlds.db, copy worlds.others))
  verdict = worlds.agree_on((saved, tx) => several.accept(user, edit saved, edit tx, listed))
  proof {
    if several.accept.given(user, db, worlds.tx, listed).reaches(0)
        and several.accept.given(user, other, worlds.tx, listed).reaches(0) {
      spec here = several.accept.given(user, db, worlds.tx, listed).passes()
      spec there = several.accept.given(user, other, worlds.tx, listed).passes()
      accepts_in_step(worlds, db, other, user, listed, min(here, there))
      prove here <= there
      prove here >= there
    }
  }

  verdict
}

proof fn accepts_in_step(
  worlds: Worlds,
  db: State,
  other: State,
  user: User,
  listed: Ticked<ListedOffer>,
  n: Int,
) {
  require worlds.are_in_step(db, other)
  require n >= 0
    and several.accept.given(user, db, worlds.tx, listed).reaches(n)
    and several.accept.given(user, other, worlds.tx, listed).reaches(n)
  decreases n

  spec here = several.accept.given(user, db, worlds.tx, listed).after(n).db
  spec there = several.accept.given(user, other, worlds.tx, listed).after(n).db
  claim worlds.are_in_step(here, there)

  if n > 0 { accepts_in_step(worlds, db, other, user, listed, n - 1) }
}

pub fn confirm_import(worlds: Worlds, user: User, ticked: FileRows<TickedRow>) -> Verdict
    fails nothing {
  proved require worlds.agree_on_imports_of(user)
  claim result

  (db, other) = (copy worlds.db, with_secrets(copy worlds.db, copy worlds.others))
  verdict = worlds.agree_on((saved, tx) => imports.confirm(user, edit saved, edit tx, ticked))
  proof {
    if imports.confirm.given(user, db, worlds.tx, ticked).reaches(0)
        and imports.confirm.given(user, other, worlds.tx, ticked).reaches(0) {
      spec here = imports.confirm.given(user, db, worlds.tx, ticked).passes()
      spec there = imports.confirm.given(user, other, worlds.tx, ticked).passes()
      imports_in_step(worlds, db, other, user, ticked, min(here, there))
      prove here <= there
      prove here >= there
    }
  }

  verdict
}

proof fn imports_in_step(
  worlds: Worlds,
  db: State,
  other: State,
  user: User,
  ticked: FileRows<TickedRow>,
  n: Int,
) {
  require worlds.are_in_step(db, other) and worlds.agree_on_imports_of(user)
  require n >= 0
    and imports.confirm.given(user, db, worlds.tx, ticked).reaches(n)
    and imports.confirm.given(user, other, worlds.tx, ticked).reaches(n)
  decreases n

  spec here = imports.confirm.given(user, db, worlds.tx, ticked).after(n).db
  spec there = imports.confirm.given(user, other, worlds.tx, ticked).after(n).db
  claim worlds.are_in_step(here, there)
  claim identical(
    imports.confirm.given(user, db, worlds.tx, ticked).after(n).tx,
    imports.confirm.given(user, other, worlds.tx, ticked).after(n).tx,
  )

  if n > 0 { imports_in_step(worlds, db, other, user, ticked, n - 1) }
}
