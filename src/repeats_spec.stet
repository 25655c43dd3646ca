// Proves that the marks and a preview warn of just the possible repeats. Nothing here runs, and it
// shares no code with the search that it judges.
import time
import server/backend { Now, User }
import ../share/bank { BankRow, FileRows }
import ../share/money { Price }
import ../share/purchase { Purchase, Title }
import ./access { Viewer }
import ./imports
import ./model/household { Side }
import ./model/imported { Standing }
import ./repeats
import ./state { State }

pub fn marks(user: User, db: State) -> Map<Text, Title> {
  spec viewer = access.viewer(db, user)
  claim if succeeds {
    every (id, own) in access.purchases(db, user) {
      is_right(result.get(id), db, viewer, viewer.side, own.purchase.date, own.purchase.price)
    }
  }

  claim if succeeds {
    every id, _ in result {
      any own in access.purchases(db, user) { own.0 == id }
    }
  }

  repeats.marks(user, db)
}

pub fn offer_marks(user: User, db: State) -> Map<Text, Title> {
  spec viewer = access.viewer(db, user)

  // Only an offer that waits for the viewer has a mark.
  claim if succeeds {
    every (id, saved) in access.expenses(db, viewer) {
      if saved.offer is none or saved.offer?.by == viewer.side {
        result.get(id) is none
      } else {
        is_right(result.get(id), db, viewer, saved.buyer, saved.purchase.date, saved.purchase.price)
      }
    }
  }

  claim if succeeds {
    every id, _ in result { access.saved_expense(db, viewer, id) is not none }
  }

  found = repeats.offer_marks(user, db)

  // Whatever a mark names is one of the household's rows.
  prove every (id, saved) in access.expenses(db, viewer) {
    if found.get(id) is some(title) {
      any (other_id, _) in access.expenses(db, viewer) {
        lookalike(
          db, viewer, other_id, saved.buyer, saved.purchase.date, saved.purchase.price,
        )?.title == title
      }
    }
  }

  found
}

pub fn preview(user: User, db: State, now: Now, rows: FileRows<BankRow>) -> List<Standing> {
  spec viewer = access.viewer(db, user)
  claim if succeeds {
    result.size == rows.size and every i, row in rows {
      if result[i] is :new(fresh) {
        match fresh.lookalike {
          none => is_right(none, db, viewer, viewer.side, row.date, row.price)
          some(:partners(title)) => is_right(title, db, viewer, viewer.side, row.date, row.price)
          some(:mine(title)) => is_own(title, db, user, row)
        }
      }
    }
  }

  imports.preview(user, db, now, rows)
}

// Whether `named` describes a lookalike of what `buyer` paid on this date, or is none because
// there isn't one.
spec fn is_right(
  named: Title?,
  db: State,
  viewer: Viewer,
  buyer: Side,
  date: time.Date,
  price: Price,
) -> Bool {
  match named {
    some(title) => any id: Text {
      lookalike(db, viewer, id, buyer, date, price)?.title == title
    }
    none => every id: Text { lookalike(db, viewer, id, buyer, date, price) is none }
  }
}

// The purchase with this id, if it has this date and price, and `buyer`'s partner put it forward.
spec fn lookalike(
  db: State,
  viewer: Viewer,
  id: Text,
  buyer: Side,
  date: time.Date,
  price: Price,
) -> Purchase? {
  saved = try access.saved_expense(db, viewer, id)
  is_alike = saved.purchase.date == date and saved.purchase.price == price
  if is_alike and saved.buyer != buyer { saved.purchase } else { none }
}

// Whether the user has a purchase with this description, and the row's date and price.
spec fn is_own(title: Title, db: State, user: User, row: BankRow) -> Bool {
  viewer = access.viewer(db, user) catch _ { return false }
  (any (_, own) in access.purchases(db, user) { is_named(own.purchase, title, row) })
    or any id: Text {
      access.saved_expense(db, viewer, id) is some(saved)
        and saved.buyer == viewer.side
        and is_named(saved.purchase, title, row)
    }
}

spec fn is_named(purchase: Purchase, title: Title, row: BankRow) -> Bool {
  purchase.title == title and purchase.date == row.date and purchase.price == row.price
}
