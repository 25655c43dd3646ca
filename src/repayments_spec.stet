// Proves that a repayment is recorded and answered as its caller asked, which `State.rules` can't
// see. Nothing calls these functions.
import calls { Seen }
import server/backend { Tx, User }
import ./access
import ./model/ledger { Sum }
import ./months { MonthBalance }
import ./repayments
import ./state { State }

pub fn record(user: User, edit db: State, edit tx: Tx, seen: Seen<MonthBalance>, amount: Sum) {
  // What's saved has the month and amount that were sent, and is from whoever was shown to owe.
  claim if succeeds {
    every key: (Text, Text) {
      db.repayments.row(key) == (old db).repayments.row(key)
        or (db.repayments.row(key) is some(saved)
          and saved.month == seen.value.month
          and saved.amount == amount
          and (saved.sender == access.viewer(db, user).side) == (seen.value.balance < 0))
    }
  }

  repayments.record(user, edit db, edit tx, seen, amount)
}

pub fn confirm(user: User, edit db: State, id: Text) {
  claim if succeeds {
    db.repayments.differs_only_at((old db).repayments, access.viewer(db, user).key(id))
      and db.repayments.row(access.viewer(db, user).key(id))?.arrival is some(:confirmed)
  }

  repayments.confirm(user, edit db, id)
}

pub fn report_missing(user: User, edit db: State, id: Text) {
  claim if succeeds {
    db.repayments.differs_only_at((old db).repayments, access.viewer(db, user).key(id))
      and db.repayments.row(access.viewer(db, user).key(id))?.arrival is some(:missing)
  }

  repayments.report_missing(user, edit db, id)
}
