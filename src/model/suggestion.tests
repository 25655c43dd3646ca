import ../../share/split { Percent, Split }
import ../purchases { bought }
import ./expense
import ./household { Side }
import ./standing_rule { Ending }

fn day(number: Int) -> Moment { Moment.epoch() + 24h * number }
fn groceries(first_percent: Percent) -> Terms { Terms { category: :groceries, first_percent } }

// One of `percents` is agreed on each day, from day 0.
fn suggested(percents: [Percent], rules: [StandingRule] = []) -> Percent? {
  agreed =
    List.filled_by(percents.size, i => Precedent { terms: groceries(percents[i]), at: day(i) })
  found = habit(:groceries, agreed, rules)
  expect habit(:groceries, agreed.reversed(), rules) == found
  expect habit(:pets, agreed, rules) is none
  if found?.is_suggested() == true { found?.terms.first_percent } else { none }
}

test "it takes three agreements on one split, which needn't be in a row" {
  expect suggested([]) is none
  expect suggested([60, 60, 50, 50, 61]) is none
  expect suggested([60, 50, 60, 60, 50]) == 60
}

test "the split that was agreed on last wins over a more common one" {
  expect suggested([50, 50, 50, 50, 60, 60, 60]) == 60
}

test "nothing is suggested for a category that has a rule, even a half-signed one" {
  rule = StandingRule { terms: groceries(50), first_signed: day(0) }
  expect suggested([60, 60, 60], [rule]) is none
  for_pets = StandingRule { ..rule, terms: Terms { category: :pets, first_percent: 60 } }
  expect suggested([60, 60, 60], [for_pets]) == 60
}

test "a split that was declined needs three new agreements, and other splits don't" {
  declined = StandingRule { terms: groceries(60), ended: Ending { by: :first, at: day(2) } }
  expect suggested([60, 60, 60, 60, 60], [declined]) is none
  expect suggested([60, 60, 60, 60, 60, 60], [declined]) == 60
  expect suggested([50, 50, 50], [declined]) == 50
}

// Comparing each agreement with each rule would run far past the test's time limit.
test "a long history of declined suggestions is read quickly, in any order" {
  (split_count, is_reversed) = (each(1, 101), each(false, true))
  percents: List<Percent> = List.filled_by(150_003, i => i / 3 % split_count)
  var rules = List.filled_by(50_000, i => StandingRule {
    terms: groceries(i % split_count),
    ended: Ending { by: :first, at: day(3 * i + 2) },
  })

  // Each three agreements were declined, apart from the last three.
  if is_reversed { rules.reverse() }
  expect suggested(percents[..150_002], rules) is none
  expect suggested(percents, rules) == percents.last()
}

fn terms_agreed(buyer: Side, buyers_part: Split) -> Terms? {
  offered = expense.proposed(bought("Market", 10.00), buyer, buyers_part, "", day(0))
  expect precedent(offered) is none and precedent(offered.settled_by_rule("1", day(0))) is none
  precedent(offered.accepted(buyer.other(), day(1)))?.terms
}

test "an accepted percentage counts by person, whoever paid" {
  expect terms_agreed(:first, :percent(60)) == groceries(60)
  expect terms_agreed(:second, :percent(40)) == groceries(60)
  expect terms_agreed(:first, :amount(3.33)) is none
}
