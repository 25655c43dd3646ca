test "the buyer takes the cent that can't be split" {
  expect shares(10.01, :percent(50)) == Shares { buyer: 5.01, partner: 5.00 }
  expect shares(0.01, :percent(1)) == Shares { buyer: 0.01, partner: 0.00 }
  expect shares(19.99, :percent(33)) == Shares { buyer: 6.60, partner: 13.39 }
}

test "either person may have all of a price" {
  expect shares(1_000_000, :percent(0)) == Shares { buyer: 0, partner: 1_000_000 }
  expect shares(7.00, :amount(7.00)) == Shares { buyer: 7.00, partner: 0 }
}

expect Split.percent(60).rest(10.00) == :percent(40)
expect Split.amount(3.33).rest(10.00) == :amount(6.67)
expect Split.amount(2.50).simplified(10.00) == :percent(25)
expect Split.amount(3.33).simplified(10.00) == :amount(3.33)
