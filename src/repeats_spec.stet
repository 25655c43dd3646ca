// Proves that the marks and a preview warn of just the possible repeats. Nothing here runs, and it
// shares no code with the search that it judges.
import time
import server/backend { Now, User }
import ../share/bank { BankRow, FileRows }
import ../share/money { Price }
import ../share/purchase { Purchase, Title }
import ./access { Viewer }
import ./imports
import ./model/expense { Expense }
import ./model/imported { Standing }
import ./repeats
import ./state { State }

pub fn marks(user: User, db: State) -> Map<Text, Title> {
  claim if succeeds {
    every (id, own) in access.purchases(db, user) {
      is_right(result.get(id), db, access.viewer(db, user), own.purchase.date, own.purchase.price)
    }
  }

  claim if succeeds {
    every id, _ in result {
      any own in access.purchases(db, user) { own.0 == id }
    }
  }

  repeats.marks(user, db)
}

pub fn offer_marks(user: User, db: State) -> Map<Text, Title> {
  claim if succeeds {
    every (id, saved) in access.expenses(db, access.viewer(db, user)) {
      is_right_for_offer(result.get(id), db, access.viewer(db, user), saved)
    }
  }

  claim if succeeds {
    every id, _ in result {
      access.saved_expense(db, access.viewer(db, user), id) is not none
    }
  }

  repeats.offer_marks(user, db)
}

// Only an offer that waits for the viewer has a mark. That describes a purchase of the other
// buyer's with its date and price, and there's only none if there's no such purchase.
spec fn is_right_for_offer(mark: Title?, db: State, viewer: Viewer, offered: Expense) -> Bool {
  if offered.offer is none or offered.offer?.by == viewer.side { return mark is none }
  match mark {
    some(title) => any id: Text { twin(db, viewer, id, offered)?.title == title }
    none => every id: Text { twin(db, viewer, id, offered) is none }
  }
}

spec fn twin(db: State, viewer: Viewer, id: Text, offered: Expense) -> Purchase? {
  Expense { purchase, buyer, .. } = try access.saved_expense(db, viewer, id)
  is_alike = purchase.date == offered.purchase.date and purchase.price == offered.purchase.price
  if is_alike and buyer != offered.buyer { purchase } else { none }
}

pub fn preview(user: User, db: State, now: Now, rows: FileRows<BankRow>) -> List<Standing> {
  claim if succeeds {
    result.size == rows.size and every i, row in rows {
      if result[i] is :new(fresh) {
        match fresh.lookalike {
          none => is_right(none, db, access.viewer(db, user), row.date, row.price)
          some(:partners(title)) =>
            is_right(title, db, access.viewer(db, user), row.date, row.price)
          some(:mine(title)) => is_own(title, db, user, row)
        }
      }
    }
  }

  imports.preview(user, db, now, rows)
}

// A mark describes a purchase with this date and price that the viewer's partner paid for and put
// forward. There's only no mark if there's no such purchase.
spec fn is_right(mark: Title?, db: State, viewer: Viewer, date: time.Date, price: Price) -> Bool {
  match mark {
    some(title) => any id: Text { partners(db, viewer, id, date, price)?.title == title }
    none => every id: Text { partners(db, viewer, id, date, price) is none }
  }
}

spec fn partners(db: State, viewer: Viewer, id: Text, date: time.Date, price: Price) -> Purchase? {
  saved = try access.saved_expense(db, viewer, id)
  is_alike = saved.purchase.date == date and saved.purchase.price == price
  if is_alike and saved.buyer != viewer.side { saved.purchase } else { none }
}

// Whether the user has a purchase with this description, and the row's date and price.
spec fn is_own(title: Title, db: State, user: User, row: BankRow) -> Bool {
  viewer = access.viewer(db, user) catch _ { return false }
  (any (_, own) in access.purchases(db, user) { is_named(own.purchase, title, row) })
    or any id: Text {
      access.saved_expense(db, viewer, id) is some(saved)
        and saved.buyer == viewer.side
        and is_named(saved.purchase, title, row)
    }
}

spec fn is_named(purchase: Purchase, title: Title, row: BankRow) -> Bool {
  purchase.title == title and purchase.date == row.date and purchase.price == row.price
}
