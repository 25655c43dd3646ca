// Putting a purchase forward, and answering one. Each partner names a split by their own part.
import calls { Seen }
import server/backend { Tx, User }
import ../share/money { Price }
import ../share/split { Split }
import ./access { Viewer }
import ./model/expense { Expense, Note }
import ./purchases { OwnPurchase }
import ./shared { Version }
import ./state { State, inside }

// allow(mass-assignment): `seen` is only compared.
export mutation put_forward(
  user: User,
  edit db: State,
  edit tx: Tx,
  seen: Seen<OwnPurchase>,
  my_part: Split,
  note: Note,
) -> Text {
  // `State.rules` says that just one purchase moves. This says that it's the one that was named.
  claim if succeeds {
    inside(old db.purchases.row((user.id, seen.value.id))) == seen.value.purchase
      and db.purchases.row((user.id, seen.value.id)) is none
      and saved_row(db, user, result)?.purchase == seen.value.purchase
  }

  viewer = access.viewer(db, user)
  purchase = purchases.take_out(user, edit db, seen)
  part = buyers_part(purchase.price, my_part, is_buyer: true)
  var shared_row = expense.proposed(purchase, viewer.side, part, note, tx.now)
  if access.current_rule(db, viewer, purchase.category) is some((rule_id, rule))
      and rule.is_in_force()
      and part == :percent(rule.terms.percent_of(viewer.side)) {
    shared_row = shared_row.settled_by_rule(rule_id, tx.now)
  }

  // An id shows when it was made, so the old one would tell how long this was kept private.
  id = tx.new_id()
  db.expenses.insert(viewer.key(id), viewer.shared(shared_row))
  id
}

export mutation accept(user: User, edit db: State, edit tx: Tx, seen: Seen<Version>) {
  viewer = access.viewer(db, user)
  agreed = as_seen(db, viewer, seen).accepted(viewer.side, tx.now)
  db.expenses.put(viewer.key(seen.value.id), viewer.shared(agreed))
}

export mutation counter(
  user: User,
  edit db: State,
  edit tx: Tx,
  seen: Seen<Version>,
  my_part: Split,
  note: Note,
) {
  viewer = access.viewer(db, user)
  saved = as_seen(db, viewer, seen)
  part = buyers_part(saved.purchase.price, my_part, is_buyer: saved.buyer == viewer.side)
  countered = saved.countered(viewer.side, part, note, tx.now)
  db.expenses.put(viewer.key(seen.value.id), viewer.shared(countered))
}

export mutation keep_as_agreed(user: User, edit db: State, edit tx: Tx, seen: Seen<Version>) {
  viewer = access.viewer(db, user)
  kept = as_seen(db, viewer, seen).kept_as_agreed(viewer.side, tx.now)
  db.expenses.put(viewer.key(seen.value.id), viewer.shared(kept))
}

// Makes a purchase private again. The partner needn't agree, since they can only owe less for it.
export mutation take_back(user: User, edit db: State, edit tx: Tx, seen: Seen<Version>) {
  // As with `put_forward`, the one purchase that moves is the one that was named.
  claim if succeeds {
    saved_row(old db, user, seen.value.id) is not none
      and saved_row(db, user, seen.value.id) is none
  }

  viewer = access.viewer(db, user)
  saved = as_seen(db, viewer, seen)
  if saved.buyer != viewer.side {
    fail calls.forbidden("Only whoever paid for a purchase can take it back.")
  }

  db.expenses.remove(viewer.key(seen.value.id))
  _ = purchases.save_new(edit db, edit tx, saved.purchase)
}

// Refuses if there has been a move since the viewer's screen was drawn.
fn as_seen(db: State, viewer: Viewer, seen: Seen<Version>) -> Expense {
  saved = access.expense(db, viewer, seen.value.id)
  seen.check_unchanged(Version(seen.value.id, saved))
  saved
}

fn buyers_part(price: Price, my_part: Split, is_buyer: Bool) -> Split {
  if not my_part.fits(price) {
    fail calls.invalid("Your share can't be more than the price.")
  }

  part = if is_buyer { my_part } else { my_part.rest(price) }
  part.simplified(price)
}

// The purchase that has this id in the user's household.
spec fn saved_row(db: State, user: User, id: Text) -> Expense? {
  (household_id, _) = try db.households.find(it => it.partner, user.id)
  inside(db.expenses.row((household_id, id)))
}
