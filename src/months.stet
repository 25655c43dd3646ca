// A month's statement: one figure for who owes whom, and what's behind it.
import fields
import time { YearMonth }
import server/backend { User }
import ../share/money { Money }
import ../share/purchase { Purchase }
import ./access { Viewer }
import ./lemmas
import ./model/expense { Expense }
import ./model/household { Side }
import ./model/ledger { Arrival, Repayment, owed_cents }
import ./shared
import ./state { State }
import ./months_spec {
  adds_up, figure, has_the_purchases, has_the_repayments, lists_purchases, lists_repayments,
}

// An agreed purchase, with the reader's share and their partner's.
pub data Line {
  key id: Text,
  purchase: Purchase,
  is_mine: Bool,
  is_by_rule: Bool,
  mine: Money,
  theirs: Money,
}

pub Line is fields.Fields

pub data ShownRepayment {
  key id: Text,
  month: YearMonth,
  is_mine: Bool,
  amount: Money,
  at: Moment,
  arrival: Arrival,
}

pub fn ShownRepayment.new(id: Str, saved: Repayment, side: Side) -> ShownRepayment {
  Repayment { month, sender, amount, at, arrival, .. } = saved
  ShownRepayment { id, month, is_mine: sender == side, amount, at, arrival }
}

// `balance` is what the reader is owed. `open_count` is how many of the month's purchases have an
// offer waiting.
pub data Statement {
  balance: Money,
  lines: List<Line>,
  repayments: List<ShownRepayment>,
  open_count: Int,
}

pub data MonthBalance { month: YearMonth, balance: Money }

export query statement(user: User, db: State, month: YearMonth) -> Statement {
  claim succeeds == db.is_paired(user.id)
  claim if succeeds {
    adds_up(result) and result.balance.units == figure(db, user, month)
  }

  claim if succeeds { has_the_purchases(result.lines, db, user.id, month) }
  claim if succeeds { has_the_repayments(result.repayments, db, user.id, month) }

  statement_for(db, access.viewer(db, user), month)
}

pub fn statement_for(db: State, viewer: Viewer, month: YearMonth) -> Statement {
  Statement(viewer.side, month, access.expenses(db, viewer), access.repayments(db, viewer))
}

fn Statement.new(
  side: Side,
  month: YearMonth,
  expenses: [(Text, Expense)],
  repayments: [(Text, Repayment)],
) -> Statement {
  claim adds_up(result)
  claim result.balance.units
    == owed_cents(side, month, expenses.map(row => row.1), repayments.map(row => row.1))
  claim lists_purchases(result.lines, expenses, side, month)
  claim lists_repayments(result.repayments, repayments, side, month)

  in_month = expenses.filter(((_, saved)) => saved.month() == month)
  repaid = repayments.filter(((_, saved)) => saved.month == month)
  lines = in_month.filter_map(((id, saved)) => line(id, saved, side))
  shown = repaid.map(((id, saved)) => ShownRepayment(id, saved, side))

  // No row gets two lines, and each row adds as much to what's shown as it does to the figure.
  prove if in_month.all_distinct(row => row.0) { lines.all_distinct(it => it.id) } by {
    lemmas.ids_stay_distinct(
      in_month,
      ((id, saved)) => line(id, saved, side),
      row => row.0,
      it => it.id,
    )
  }

  prove lines.sum(months_spec.line_cents)
    == in_month.map(row => row.1).sum(saved => ledger.overpaid_cents(side, month, saved))
  prove shown.sum(months_spec.repaid_cents) == repaid
    .map(row => row.1)
    .sum(it => ledger.sent_cents(side, month, it) - ledger.sent_cents(side.other(), month, it))
  Statement {
    balance: ledger.balance(side, month, in_month.map(row => row.1), repaid.map(row => row.1)),
    lines,
    repayments: shown,
    open_count: in_month.count(((_, saved)) => saved.offer is not none),
  }
}

fn line(id: Str, saved: Expense, side: Side) -> Line? {
  claim (result is none) == (saved.agreed is none)
  claim if result is some(shown) { shown.mine + shown.theirs == shown.purchase.price }

  division = shared.division_for(side, saved, (try saved.agreed).split)
  Line {
    id,
    purchase: saved.purchase,
    is_mine: saved.buyer == side,
    is_by_rule: saved.is_settled_by_rule(),
    mine: division.mine,
    theirs: division.theirs,
  }
}

// The months for which someone owes something, latest first.
export query unsettled(user: User, db: State) -> List<MonthBalance> {
  claim if succeeds {
    every it in result {
      it.balance != 0 and it.balance.units == figure(db, user, it.month)
    }
  }

  claim if succeeds {
    every month: YearMonth {
      figure(db, user, month) == 0 or any it in result { it.month == month }
    }
  }

  viewer = access.viewer(db, user)
  expenses = access.expenses(db, viewer).map(row => row.1)
  repayments = access.repayments(db, viewer).map(row => row.1)
  uneven_months(viewer.side, expenses, repayments)
}

fn uneven_months(side: Side, expenses: [Expense], repayments: [Repayment]) -> List<MonthBalance> {
  claim every it in result {
    it.balance != 0 and it.balance.units == owed_cents(side, it.month, expenses, repayments)
  }

  claim every month: YearMonth {
    owed_cents(side, month, expenses, repayments) == 0 or any it in result { it.month == month }
  }

  months = Set.of(expenses.map(saved => saved.month()) + repayments.map(saved => saved.month))
  prove every month: YearMonth {
    if not months.has(month) { owed_cents(side, month, expenses, repayments) == 0 }
  } by {
    ledger.empty_month_is_even(side, month, expenses, repayments)
  }

  var balances = List<MonthBalance>()
  for month in months {
    invariant every it in balances {
      it.balance != 0 and it.balance.units == owed_cents(side, it.month, expenses, repayments)
    }

    invariant every done in months {
      _rest.has(done)
        or owed_cents(side, done, expenses, repayments) == 0
        or any it in balances { it.month == done }
    }

    balance = ledger.balance(side, month, expenses, repayments)
    if balance != 0 { balances.push(MonthBalance { month, balance }) }
  }

  balances.sorted_by(it => it.month).reversed()
}
