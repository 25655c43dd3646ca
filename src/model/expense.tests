import ../purchases { bought }

const now = Moment.epoch()

// The first partner has offered to go halves.
fn sofa() -> Expense {
  proposed(bought("Sofa", 800.00), :first, :percent(50), "", now)
}

test "partners take turns, and the last offer is the one that's agreed" {
  expect sofa().accepted(:first, now) fails e and e.kind is :forbidden
  expect sofa().countered(:first, :percent(40), "", now) fails e and e.kind is :forbidden
  countered = sofa().countered(:second, :percent(70), "You chose it", now)
  expect countered.agreed is none
  expect countered.accepted(:second, now) fails e and e.kind is :forbidden
  agreed = countered.accepted(:first, now)
  expect agreed.agreed?.split == Split.percent(70)
  expect agreed.steps.map(step => step.move) == [:offered, :offered, :accepted]
  expect agreed.accepted(:second, now) fails e and e.message == "You've already agreed on this."
}

test "a counter has to change the shares" {
  same = each(Split.percent(50), Split.amount(400.00))
  expect sofa().countered(:second, same, "", now) fails e and e.message.contains("Accept it")
  expect sofa().accepted(:second, now).countered(:second, same, "", now) fails e
    and e.message.contains("already have")
}

test "an agreement stands while one partner asks to change it, and either can drop that" {
  agreed = sofa().accepted(:second, now)
  reopened = agreed.countered(:second, :percent(100), "", now)
  expect reopened.agreed == agreed.agreed
  kept = reopened.kept_as_agreed(each(Side.first, Side.second), now)
  expect kept.agreed == agreed.agreed and kept.offer is none
  expect kept.kept_as_agreed(:first, now) fails _
  expect sofa().kept_as_agreed(:second, now) fails _
}

test "a proposal undoes what a rule settled for less than 168 hours, unless it's the buyer's" {
  (settled, side) = (sofa().settled_by_rule("1", now), each(Side.all))
  for age in [0s, 168h - 1ms] {
    expect settled.countered(side, :percent(100), "", now + age).agreed
      == if side is :first { settled.agreed } else { none }
  }

  for age in [168h, 168h + 1ms, 24h * 36_500] {
    expect settled.countered(side, :percent(100), "", now + age).agreed == settled.agreed
  }
}

test "a buyer can't stop their partner from questioning by using up the conversation" {
  var saved = sofa().settled_by_rule("1", now)
  for _ in 0..48 {
    saved = saved.countered(:first, :percent(0), "", now).kept_as_agreed(:first, now)
  }

  expect saved.countered(:first, :percent(0), "", now) fails e
    and e.message.contains("can't have any more offers")
  expect saved.countered(:second, :percent(100), "", now).agreed is none
  expect saved.countered(:first, :percent(0), "", now + 168h).agreed == saved.agreed
}
