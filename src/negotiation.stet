// Putting a purchase forward, and answering one. Each partner names a split by their own part.
import calls { Seen }
import server/backend { Tx, User }
import ../share/money { Price }
import ../share/split { Split }
import ./access { Viewer }
import ./ids
import ./model/expense { Expense, Note }
import ./model/private_purchase { PrivatePurchase }
import ./negotiation_spec
import ./purchases { OwnPurchase }
import ./shared { Version }
import ./state { State }

// allow(mass-assignment): `seen` is only compared.
export mutation put_forward(
  user: User,
  edit db: State,
  edit tx: Tx,
  seen: Seen<OwnPurchase>,
  my_part: Split,
  note: Note,
) -> Text {
  move_forward(user, access.viewer(db, user), edit db, edit tx, seen, my_part, note, 0)
}

// `place` is how many purchases this change has already put forward.
pub fn move_forward(
  user: User,
  viewer: Viewer,
  edit db: State,
  edit tx: Tx,
  seen: Seen<OwnPurchase>,
  my_part: Split,
  note: Note,
  place: ids.Place,
) -> Text {
  PrivatePurchase { purchase, was_taken_back } = purchases.take_out(user, edit db, seen)
  part = buyers_part(purchase.price, my_part, is_buyer: true)
  var shared_row = expense.proposed(purchase, viewer.side, part, note, tx.now)
  if not was_taken_back
      and access.current_rule(db, viewer, purchase.category) is some((rule_id, rule))
      and rule.is_in_force()
      and part == :percent(rule.terms.percent_of(viewer.side)) {
    shared_row = shared_row.settled_by_rule(rule_id, tx.now)
  }

  // An id shows when it was made, so the old one would tell how long this was kept private.
  id = ids.new(edit tx, place: place)
  db.expenses.insert(viewer.key(id), viewer.shared(shared_row))
  id
}

export mutation accept(user: User, edit db: State, edit tx: Tx, seen: Seen<Version>) {
  accept_as(access.viewer(db, user), edit db, tx.now, seen)
}

pub fn accept_as(viewer: Viewer, edit db: State, now: Moment, seen: Seen<Version>) {
  agreed = as_seen(db, viewer, seen).accepted(viewer.side, now)
  db.expenses.put(viewer.key(seen.value.id), viewer.shared(agreed))
}

export mutation counter(
  user: User,
  edit db: State,
  edit tx: Tx,
  seen: Seen<Version>,
  my_part: Split,
  note: Note,
) {
  viewer = access.viewer(db, user)
  saved = as_seen(db, viewer, seen)
  part = buyers_part(saved.purchase.price, my_part, is_buyer: saved.buyer == viewer.side)
  countered = saved.countered(viewer.side, part, note, tx.now)
  db.expenses.put(viewer.key(seen.value.id), viewer.shared(countered))
}

export mutation keep_as_agreed(user: User, edit db: State, edit tx: Tx, seen: Seen<Version>) {
  viewer = access.viewer(db, user)
  kept = as_seen(db, viewer, seen).kept_as_agreed(viewer.side, tx.now)
  db.expenses.put(viewer.key(seen.value.id), viewer.shared(kept))
}

// Makes a purchase private again. The partner needn't agree, since they can only owe less for it.
export mutation take_back(user: User, edit db: State, edit tx: Tx, seen: Seen<Version>) {
  viewer = access.viewer(db, user)
  saved = as_seen(db, viewer, seen)
  if saved.buyer != viewer.side {
    fail calls.forbidden("Only whoever paid for a purchase can take it back.")
  }

  db.expenses.remove(viewer.key(seen.value.id))
  own = PrivatePurchase { purchase: saved.purchase, was_taken_back: true }
  _ = purchases.save_new(edit db, edit tx, own)
  if saved.record_if_taken_back(tx.now) is some(record) {
    db.take_backs.insert(viewer.key(seen.value.id), viewer.shared(record))
  }
}

// Refuses if there has been a move since the viewer's screen was drawn.
fn as_seen(db: State, viewer: Viewer, seen: Seen<Version>) -> Expense {
  saved = access.expense(db, viewer, seen.value.id)
  seen.check_unchanged(Version(seen.value.id, saved))
  saved
}

fn buyers_part(price: Price, my_part: Split, is_buyer: Bool) -> Split {
  claim if succeeds { negotiation_spec.comes_to(price, result, my_part, is_buyer) }

  if not my_part.fits(price) {
    fail calls.invalid("Your share can't be more than the price.")
  }

  part = if is_buyer { my_part } else { my_part.rest(price) }
  part.simplified(price)
}
