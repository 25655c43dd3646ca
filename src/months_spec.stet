// What a month's statement has to say, which months.stet claims. It's written apart from that code,
// so that one slip can't change both.
import calls
import time { YearMonth }
import server/backend { User }
import ../share/split { shares }
import ./access
import ./model/expense { Expense }
import ./model/household { Side }
import ./model/ledger { Repayment, owed_cents }
import ./months { Line, ShownRepayment, Statement }
import ./state { State, inside }

// ## The figure agrees with what's shown under it

// This is the sum that the page shows as "How it adds up".
pub spec fn adds_up(statement: Statement) -> Bool {
  statement.balance.units
    == statement.lines.sum(line_cents) + statement.repayments.sum(repaid_cents)
}

pub spec fn line_cents(line: Line) -> Int {
  (if line.is_mine { line.purchase.price.units } else { 0 }) - line.mine.units
}

pub spec fn repaid_cents(shown: ShownRepayment) -> Int {
  if shown.arrival is not :confirmed { return 0 }
  if shown.is_mine { shown.amount.units } else { 0 - shown.amount.units }
}

// ## What's shown agrees with the store

// Each of the household's agreed purchases for the month has one line, and nothing else has any.
pub spec fn has_the_purchases(lines: [Line], db: State, user_id: Text, month: YearMonth) -> Bool {
  (household_id, side) = place_of(db, user_id) else return false
  lines.all_distinct(line => line.id)
    and every line in lines {
      filed(db, household_id, line.id) is some(saved) and is_line_for(line, saved, side, month)
    }
    and every id: Text {
      if filed(db, household_id, id) is some(saved) and counts_in(saved, month) {
        any line in lines { line.id == id }
      }
    }
}

// The same goes for its repayments.
pub spec fn has_the_repayments(
  listed: [ShownRepayment],
  db: State,
  user_id: Text,
  month: YearMonth,
) -> Bool {
  (household_id, side) = place_of(db, user_id) else return false
  listed.all_distinct(shown => shown.id)
    and every shown in listed {
      db.repayments.row((household_id, shown.id)) is some(saved)
        and is_shown_for(shown, saved, side, month)
    }
    and every id: Text {
      if db.repayments.row((household_id, id)) is some(saved) and saved.month == month {
        any shown in listed { shown.id == id }
      }
    }
}

spec fn place_of(db: State, user_id: Text) -> (Text, Side)? {
  (household_id, home) = try db.households.find(it => it.partner, user_id)
  (household_id, try home.side_of(user_id))
}

// `State.invariants` says that every row passes this test.
spec fn filed(db: State, household_id: Text, id: Text) -> Expense? {
  row = db.expenses.row((household_id, id))
  if row?.owner == household_id { inside(row) } else { none }
}

spec fn counts_in(saved: Expense, month: YearMonth) -> Bool {
  date = saved.purchase.date
  saved.agreed is not none and date.year == month.year and date.month == month.month
}

spec fn is_line_for(line: Line, saved: Expense, side: Side, month: YearMonth) -> Bool {
  agreed = saved.agreed else return false
  parts = shares(saved.purchase.price, agreed.split)
  counts_in(saved, month)
    and line.purchase == saved.purchase
    and line.is_mine == (saved.buyer == side)
    and line.mine == (if line.is_mine { parts.buyer } else { parts.partner })
    and line.theirs == (if line.is_mine { parts.partner } else { parts.buyer })
}

spec fn is_shown_for(
  shown: ShownRepayment,
  saved: Repayment,
  side: Side,
  month: YearMonth,
) -> Bool {
  saved.month == month
    and shown.amount == saved.amount
    and shown.is_mine == (saved.sender == side)
    and shown.arrival == saved.arrival
}

// ## The same, of rows that have been read from the store

pub spec fn lists_purchases(
  lines: [Line],
  rows: [(Text, Expense)],
  side: Side,
  month: YearMonth,
) -> Bool {
  (if rows.all_distinct(row => row.0) { lines.all_distinct(line => line.id) })
    and every line in lines {
      any (id, saved) in rows { id == line.id and is_line_for(line, saved, side, month) }
    }
    and every (id, saved) in rows {
      if counts_in(saved, month) {
        any line in lines { line.id == id }
      }
    }
}

pub spec fn lists_repayments(
  listed: [ShownRepayment],
  rows: [(Text, Repayment)],
  side: Side,
  month: YearMonth,
) -> Bool {
  (if rows.all_distinct(row => row.0) { listed.all_distinct(shown => shown.id) })
    and every shown in listed {
      any (id, saved) in rows { id == shown.id and is_shown_for(shown, saved, side, month) }
    }
    and every (id, saved) in rows {
      if saved.month == month {
        any shown in listed { shown.id == id }
      }
    }
}

// ## Every screen has the same figure

// The cents that the user is owed. Both queries claim to give this, so they agree with each other.
pub spec fn figure(db: State, user: User, month: YearMonth) -> Int fails calls.CallError {
  viewer = access.viewer(db, user)
  expenses = access.expenses(db, viewer).map(row => row.1)
  owed_cents(viewer.side, month, expenses, access.repayments(db, viewer).map(row => row.1))
}

// What one partner's page says that they're owed, the other's says that they owe.
pub proof fn partners_see_one_figure(db: State, one: User, other: User, month: YearMonth) {
  require one.id != other.id
  require access.viewer(db, one).household_id == access.viewer(db, other).household_id
  claim months.statement(one, db, month).balance.units
    == -months.statement(other, db, month).balance.units

  (a, b) = (access.viewer(db, one), access.viewer(db, other))
  prove a.side == b.side.other()
  prove identical(access.repayments(db, a), access.repayments(db, b))
  prove identical(access.expenses(db, a), access.expenses(db, b))
  ledger.figures_mirror(
    month,
    access.expenses(db, a).map(row => row.1),
    access.repayments(db, a).map(row => row.1),
  )
  prove figure(db, one, month) == -figure(db, other, month)
}
