// Proves that an import adds just its ticked rows, and can't add them twice. Nothing here runs.
import server/backend { Tx, User }
import ../share/bank { FileRows }
import ./imports { TickedRow }
import ./model/imported { fingerprint }
import ./state { State, inside }

pub fn confirm(user: User, edit db: State, edit tx: Tx, ticked: FileRows<TickedRow>) {
  claim if succeeds { adds_just(old db, db, tx.user_id, ticked) }
  claim if succeeds { remembers_just(old db, db, user, ticked) }

  // Each row's count was the one that its preview gave, and is now higher. `State.rules` never lets
  // a count go down, so no preview from before now can import that row again.
  claim if succeeds {
    every it in ticked {
      times(old db, user, fingerprint(it.row)) == it.times_imported
        and times(db, user, fingerprint(it.row)) > it.times_imported
    }
  }

  imports.confirm(user, edit db, edit tx, ticked)
}

// There's one more private purchase for each row, and no change but a new one that's a row's.
pub spec fn adds_just(before: State, after: State, user_id: Text, ticked: [TickedRow]) -> Bool {
  after.purchases.size() == before.purchases.size() + ticked.size
    and every it in ticked {
      any key: (Text, Text) { is_added(before, after, user_id, key, it) }
    }
    and every key: (Text, Text) {
      identical(after.purchases.row(key), before.purchases.row(key))
        or any it in ticked { is_added(before, after, user_id, key, it) }
    }
}

spec fn is_added(
  before: State,
  after: State,
  user_id: Text,
  key: (Text, Text),
  ticked: TickedRow,
) -> Bool {
  added = inside(after.purchases.row(key)) else return false
  before.purchases.row(key) is none
    and key.0 == user_id
    and after.purchases.row(key)?.owner == user_id
    and not added.was_taken_back
    and added.purchase.title == ticked.row.title
    and added.purchase.price == ticked.row.price
    and added.purchase.date == ticked.row.date
    and added.purchase.category == ticked.category
}

// Each count goes up by as many as were ticked, so a row that wasn't ticked isn't remembered.
pub spec fn remembers_just(before: State, after: State, user: User, ticked: [TickedRow]) -> Bool {
  every print: Text {
    times(after, user, print)
      == times(before, user, print) + ticked.count(it => fingerprint(it.row) == print)
  }
}

spec fn times(db: State, user: User, print: Text) -> Int {
  db.imported.row((user.id, print)) else 0
}

// ## What the loop keeps true

pub spec fn only_imports(before: State, after: State, user: User) -> Bool {
  identical(after, State { ..before, purchases: after.purchases, imported: after.imported })
    and every key: (Text, Text) {
      (was, now) = (before.imported.row(key), after.imported.row(key))
      now == was or (key.0 == user.id and (now else 0) > (was else 0))
    }
}

pub spec fn adds_one(
  before: State,
  after: State,
  user: User,
  key: (Text, Text),
  ticked: TickedRow,
) -> Bool {
  print = fingerprint(ticked.row)
  identical(after, State { ..before, purchases: after.purchases, imported: after.imported })
    and after.purchases.differs_only_at(before.purchases, key)
    and is_added(before, after, key.0, key, ticked)
    and after.imported.differs_only_at(before.imported, (user.id, print))
    and times(after, user, print) == times(before, user, print) + 1
}
