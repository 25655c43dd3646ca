// A person's private purchases. Nothing here touches what their partner can see.
import calls { Edit, Seen }
import fields
import time
import server/backend { Tx, User }
import server/private_rows { Private }
import ../share/purchase { Purchase }
import ./access
import ./ids
import ./model/private_purchase { PrivatePurchase }
import ./state { State, inside }

pub data OwnPurchase { key id: Text, purchase: Purchase, was_taken_back: Bool }

pub OwnPurchase is fields.Fields

fn OwnPurchase.new(id: Str, saved: PrivatePurchase) -> OwnPurchase {
  OwnPurchase { id, purchase: saved.purchase, was_taken_back: saved.was_taken_back }
}

// The last one to be entered comes first.
export query list(user: User, db: State) -> List<OwnPurchase> {
  access.purchases(db, user).reversed().map(((id, saved)) => OwnPurchase(id, saved))
}

// allow(mass-assignment): the buyer sets every field of a Purchase.
export mutation add(user: User, edit db: State, edit tx: Tx, purchase: Purchase) -> OwnPurchase {
  claim changes_nothing_shared(old db, db)
  spec fresh = PrivatePurchase { purchase, was_taken_back: false }
  claim if succeeds { sets_only(old db, db, (tx.user_id, result.id), fresh) }

  _ = access.viewer(db, user)  // A price means nothing until a household gives it a currency.
  check_date(purchase.date, tx.now)
  save_new(edit db, edit tx, PrivatePurchase { purchase, was_taken_back: false })
}

pub fn save_new(
  edit db: State,
  edit tx: Tx,
  row: PrivatePurchase,
  place: ids.Place = 0,
) -> OwnPurchase {
  id = ids.new(edit tx, place: place)
  db.purchases.insert((tx.user_id, id), Private(tx.user_id, row))
  OwnPurchase(id, row)
}

// allow(mass-assignment): the buyer sets every field of a Purchase.
export mutation update(
  user: User,
  edit db: State,
  edit tx: Tx,
  id: Text,
  change: Edit<Purchase>,
) -> Purchase {
  claim changes_nothing_shared(old db, db)
  claim if succeeds {
    inside(old db.purchases.row((user.id, id))) is some(was)
      and sets_only(old db, db, (user.id, id), PrivatePurchase { ..was, purchase: result })
  }

  saved = access.own_purchase(db, user, id)
  edited = change.over(saved.purchase)
  check_date(edited.date, tx.now)
  db.purchases.put((user.id, id), Private(user.id, PrivatePurchase { ..saved, purchase: edited }))
  edited
}

// allow(mass-assignment): `seen` is only compared.
export mutation delete(user: User, edit db: State, seen: Seen<OwnPurchase>) {
  claim changes_nothing_shared(old db, db)
  claim if succeeds { sets_only(old db, db, (user.id, seen.value.id), none) }

  _ = take_out(user, edit db, seen)
}

// Removes a purchase from the user's private list, unless it has changed since they saw it.
pub fn take_out(user: User, edit db: State, seen: Seen<OwnPurchase>) -> PrivatePurchase {
  id = seen.value.id
  saved = access.own_purchase(db, user, id)
  seen.check_unchanged(OwnPurchase(id, saved))
  db.purchases.remove((user.id, id))
  saved
}

spec fn changes_nothing_shared(before: State, after: State) -> Bool {
  identical(after, State { ..before, purchases: after.purchases })
}

spec fn sets_only(before: State, after: State, key: (Text, Text), row: PrivatePurchase?) -> Bool {
  inside(after.purchases.row(key)) == row and every other: (Text, Text) {
    other == key or identical(after.purchases.row(other), before.purchases.row(other))
  }
}

// A slip in the year would file a purchase under a month that nobody looks at.
pub fn check_date(date: time.Date, now: Moment) {
  if date.year < 2000 {
    fail calls.invalid("Enter a date in 2000 or later.", field: "date")
  }

  // East of Greenwich, it may already be tomorrow.
  if date > time.date(now + 24h) {
    fail calls.invalid("That day hasn't come yet.", field: "date")
  }
}
