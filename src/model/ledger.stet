// Who owes whom for a month.
import time { YearMonth }
import server/store
import ../../share/money { Money }
import ../../share/split { shares }
import ./expense { Expense }
import ./household { Side }

const time_to_undo = 15m

pub type Sum = Money where it > 0, "Enter an amount above zero."

// What a repayment's receiver has said of it.
pub type Arrival = waiting | confirmed | missing

// Money that one partner has sent the other. It only counts once it's confirmed.
pub data Repayment {
  month: YearMonth,
  sender: Side,
  amount: Sum,
  at: Moment,
  arrival: Arrival,
  is_recorded_by_receiver: Bool = false,
}

// Whether `side` recorded this as received, and is still in time to correct a slip.
pub fn Repayment.can_be_undone_by(self, side: Side, now: Moment) -> Bool {
  @is_recorded_by_receiver and side != @sender and now < @at + time_to_undo
}

// What `side` is owed for a month. It's negative if they owe.
pub fn balance(
  side: Side,
  month: YearMonth,
  expenses: [Expense],
  repayments: [Repayment],
) -> Money {
  claim result.units == owed_cents(side, month, expenses, repayments)

  var total: Money = 0
  for saved in expenses {
    if saved.month() != month { continue }
    agreed = saved.agreed else continue
    owed = shares(saved.purchase.price, agreed.split).partner
    if saved.buyer == side { total += owed } else { total -= owed }
  }

  for repayment in repayments {
    if repayment.month != month or repayment.arrival is not :confirmed { continue }
    if repayment.sender == side { total += repayment.amount } else { total -= repayment.amount }
  }

  total
}

pub spec fn owed_cents(
  side: Side,
  month: YearMonth,
  expenses: [Expense],
  repayments: [Repayment],
) -> Int {
  expenses.sum(saved => overpaid_cents(side, month, saved))
    + repayments.sum(it => sent_cents(side, month, it) - sent_cents(side.other(), month, it))
}

// What someone paid for one of a month's agreed purchases, less their own share of it.
pub spec fn overpaid_cents(side: Side, month: YearMonth, saved: Expense) -> Int {
  agreed = saved.agreed else return 0
  (date, price) = (saved.purchase.date, saved.purchase.price)
  if date.year != month.year or date.month != month.month { return 0 }
  parts = shares(price, agreed.split)
  if saved.buyer == side { price.units - parts.buyer.units } else { 0 - parts.partner.units }
}

pub spec fn sent_cents(side: Side, month: YearMonth, repayment: Repayment) -> Int {
  counts = repayment.arrival is :confirmed and repayment.sender == side and repayment.month == month
  if counts { repayment.amount.units } else { 0 }
}

// What one partner is owed is exactly what the other owes.
pub proof fn figures_mirror(month: YearMonth, expenses: [Expense], repayments: [Repayment]) {
  claim owed_cents(:first, month, expenses, repayments)
    == -owed_cents(:second, month, expenses, repayments)
}

// Nothing is owed for a month that has no purchase and no repayment.
pub proof fn empty_month_is_even(
  side: Side,
  month: YearMonth,
  expenses: [Expense],
  repayments: [Repayment],
) {
  require every saved in expenses { saved.month() != month }
  require every repayment in repayments { repayment.month != month }
  claim owed_cents(side, month, expenses, repayments) == 0
}

// ## What earlier builds saved

data RepaymentV1 {
  month: YearMonth,
  sender: Side,
  amount: Sum,
  at: Moment,
  is_confirmed: Bool,
  is_recorded_by_receiver: Bool = false,
  is_missing: Bool = false,
} where not (is_confirmed and is_missing)

pub Repayment is store.Row {
  version = 2

  fn upgrade(take old: RepaymentV1) -> Repayment {
    Repayment {
      month: old.month,
      sender: old.sender,
      amount: old.amount,
      at: old.at,
      arrival: if old.is_confirmed {
        :confirmed
      } else if old.is_missing {
        :missing
      } else {
        :waiting
      },
      is_recorded_by_receiver: old.is_recorded_by_receiver,
    }
  }
}
