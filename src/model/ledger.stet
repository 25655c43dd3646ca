// Who owes whom for a month.
import time { YearMonth }
import ../../share/money { Money }
import ../../share/split { shares }
import ./expense { Expense }
import ./household { Side }

// What `side` is owed for a month. It's negative if they owe.
pub fn balance(side: Side, month: YearMonth, expenses: [Expense]) -> Money {
  claim result.units == expenses.sum(saved => overpaid_cents(side, month, saved))

  var total: Money = 0
  for saved in expenses {
    if saved.month() != month { continue }
    agreed = saved.agreed else continue
    owed = shares(saved.purchase.price, agreed.split).partner
    if saved.buyer == side { total += owed } else { total -= owed }
  }

  total
}

// What someone paid for one of a month's agreed purchases, less their own share of it.
spec fn overpaid_cents(side: Side, month: YearMonth, saved: Expense) -> Int {
  agreed = saved.agreed else return 0
  (date, price) = (saved.purchase.date, saved.purchase.price)
  if date.year != month.year or date.month != month.month { return 0 }
  parts = shares(price, agreed.split)
  if saved.buyer == side { price.units - parts.buyer.units } else { 0 - parts.partner.units }
}

// What one partner is owed is exactly what the other owes.
pub proof fn figures_mirror(month: YearMonth, expenses: [Expense]) {
  claim balance(:first, month, expenses).units == -balance(:second, month, expenses).units
}
