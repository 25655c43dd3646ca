// A person's private purchases. Nothing here touches what their partner can see.
import calls { Edit, Seen }
import fields
import time
import server/backend { Tx, User }
import server/private_rows { Private }
import ../share/purchase { Purchase }
import ./access
import ./ids
import ./state { State, inside }

pub data OwnPurchase { key id: Text, purchase: Purchase }

pub OwnPurchase is fields.Fields

// The last one to be entered comes first.
export query list(user: User, db: State) -> List<OwnPurchase> {
  access.purchases(db, user).reversed().map(((id, purchase)) => OwnPurchase { id, purchase })
}

// allow(mass-assignment): the buyer sets every field of a Purchase.
export mutation add(user: User, edit db: State, edit tx: Tx, purchase: Purchase) -> OwnPurchase {
  claim changes_nothing_shared(old db, db)
  claim if succeeds { sets_only(old db, db, (tx.user_id, result.id), purchase) }

  _ = access.viewer(db, user)  // A price means nothing until a household gives it a currency.
  check_date(purchase.date, tx.now)
  save_new(edit db, edit tx, purchase)
}

pub fn save_new(edit db: State, edit tx: Tx, purchase: Purchase) -> OwnPurchase {
  id = ids.new(edit tx)
  db.purchases.insert((tx.user_id, id), Private(tx.user_id, purchase))
  OwnPurchase { id, purchase }
}

// allow(mass-assignment): the buyer sets every field of a Purchase.
export mutation update(
  user: User,
  edit db: State,
  edit tx: Tx,
  id: Text,
  change: Edit<Purchase>,
) -> Purchase {
  claim changes_nothing_shared(old db, db)
  claim if succeeds { sets_only(old db, db, (user.id, id), result) }

  edited = change.over(access.own_purchase(db, user, id))
  check_date(edited.date, tx.now)
  db.purchases.put((user.id, id), Private(user.id, edited))
  edited
}

// allow(mass-assignment): `seen` is only compared.
export mutation delete(user: User, edit db: State, seen: Seen<OwnPurchase>) {
  claim changes_nothing_shared(old db, db)
  claim if succeeds { sets_only(old db, db, (user.id, seen.value.id), none) }

  _ = take_out(user, edit db, seen)
}

// Removes a purchase from the user's private list, unless it has changed since they saw it.
pub fn take_out(user: User, edit db: State, seen: Seen<OwnPurchase>) -> Purchase {
  id = seen.value.id
  saved = access.own_purchase(db, user, id)
  seen.check_unchanged(OwnPurchase { id, purchase: saved })
  db.purchases.remove((user.id, id))
  saved
}

spec fn changes_nothing_shared(before: State, after: State) -> Bool {
  identical(after, State { ..before, purchases: after.purchases })
}

spec fn sets_only(before: State, after: State, key: (Text, Text), purchase: Purchase?) -> Bool {
  inside(after.purchases.row(key)) == purchase and every other: (Text, Text) {
    other == key or identical(after.purchases.row(other), before.purchases.row(other))
  }
}

// A slip in the year would file a purchase under a month that nobody looks at.
fn check_date(date: time.Date, now: Moment) {
  if date.year < 2000 {
    fail calls.invalid("Enter a date in 2000 or later.", field: "date")
  }

  // East of Greenwich, it may already be tomorrow.
  if date > time.date(now + 24h) {
    fail calls.invalid("That day hasn't come yet.", field: "date")
  }
}
