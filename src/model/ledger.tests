test "a repayment that an earlier build saved keeps its answer, and all else" {
  (is_confirmed, is_missing, arrival) = each(
    (false, false, Arrival.waiting),
    (true, false, Arrival.confirmed),
    (false, true, Arrival.missing),
  )
  (month, at) = (YearMonth { year: 2027, month: 2 }, Moment.epoch() + 1h)
  (sender, is_recorded_by_receiver) = (each(Side.all), each(true, false))
  saved = RepaymentV1 {
    month,
    sender,
    amount: 30.00,
    at,
    is_confirmed,
    is_recorded_by_receiver,
    is_missing,
  }

  expect Repayment.upgrade(saved)
    == Repayment { month, sender, amount: 30.00, at, arrival, is_recorded_by_receiver }
}
