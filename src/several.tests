import calls { Edit }
import random
import tasks
import test_tabs { BrowserTab, css }
import server/scenarios { TestClient, wait }
import ../share/money { Money, Price }
import ../share/purchase { Category, Purchase }
import ../share/split { Split }
import ./agenda { waiting_for }
import ./main { play }
import ./months { february_balance, march, march_balance }
import ./negotiation { agree_to, latest, offer, take_it_back, taking_back }
import ./pairing { couple }
import ./purchases { add_all, bought, private_titles }
import ./standing_rules {
  agree_on_groceries, anns_terms, bos_terms, even_couple_with_sixty_forty, rules_of,
  sign_sixty_forty_without_debt,
}

// ## Deleting

test "nothing is deleted if one of them has changed, is listed twice or is someone else's"
    with scenarios {
  play(() => {
    (ann, bo) = couple()
    [milk, tea] = add_all(ann, [bought("Milk", 2.50), bought("Tea", 4.00)]) else panic("two")
    ring = bo.send(Server.purchases.add(bought("Ring", 900.00)))
    _ = ann.send(Server.purchases.update(tea.id, Edit.of(tea.purchase, bought("Tea", 5.00))))
    second = each(copy tea, copy milk, ring)
    expect ann.send(Server.several.delete([milk, second])) fails e
      and e.message.starts_with("Nothing was deleted, because “{second.purchase.title}” has been")
    expect private_titles(ann) + private_titles(bo) == ["Milk", "Tea", "Ring"]
  })
}

test "all that a search finds are ticked and deleted, and no more than 200 at once"
    with scenarios, test_tabs {
  set_time_limit(5m)
  play(() => {
    ann = couple().0
    _ = add_all(
      ann,
      List.filled_by(250, i => bought(if i < 60 { "Coffee {i}" } else { "Tea {i}" }, 3.50)),
    )
    tab = ann.open_tab("/private")
    tab.click("Tick the first 200")
    expect tab.is_visible("200 ticked") and tab.is_visible("Delete together")
    tab.click("Page 10")
    tab.click("Select Coffee 0")
    expect tab.is_visible("You can tick up to 200 at once.")
      and not tab.is_visible("Delete together")

    tab.type("Search", "coffee")
    wait(1s)
    tab.click("Tick all 60")
    tab.click("Delete together")
    expect tab.has_text(css("dialog"), "Delete 60 purchases?")
    expect tab.has_text(css("dialog"), "That's $210.00 in all.")
    tab.click("Delete 60 purchases")
    left = private_titles(ann)
    expect left.size == 190 and left.all(title => title.starts_with("Tea"))
  })
}

test "a purchase that's edited while the question is open isn't deleted" with scenarios, test_tabs {
  play(() => {
    ann = couple().0
    tea = copy add_all(ann, [bought("Milk", 2.50), bought("Tea", 4.00)])[1]
    tab = ann.open_tab("/private")
    tab.click("Tick all 2")
    tab.click("Delete together")
    _ = ann.send(Server.purchases.update(tea.id, Edit.of(tea.purchase, bought("Tea", 5.00))))
    wait(each(0s, 5s))
    tab.click("Delete 2 purchases")
    expect tab.screen().contains("Nothing was deleted, because “Tea” has been edited")
    expect private_titles(ann) == ["Milk", "Tea"]
  })
}

// ## Putting forward

// Lists these as the dialog would now.
pub fn as_shown(buyer: TestClient, ticked: [OwnPurchase]) -> List<Listed> {
  in_force = rules_of(buyer).in_force
  ticked.map(own => Listed {
    own,
    rule: in_force.first_where(
      it => it.terms.category == own.purchase.category and not own.was_taken_back
    ),
  })
}

test "nothing goes forward if a purchase has changed, or a rule has been signed or ended"
    with scenarios {
  play(() => {
    (ann, bo) = couple()
    agree_on_groceries(ann, bo)
    ann.send(Server.standing_rules.sign(anns_terms))
    change = each("edited", "signed", "ended")
    if change == "ended" { bo.send(Server.standing_rules.sign(bos_terms)) }
    ticked = add_all(ann, [bought("Lamp", 80.00, :home), bought("Milk", 2.50)])
    listed = as_shown(ann, ticked)
    match change {
      "edited" => _ = ann.send(
        Server.purchases.update(ticked[1].id, Edit.of(ticked[1].purchase, bought("Milk", 25.00)))
      )
      "signed" => bo.send(Server.standing_rules.sign(bos_terms))
      else => bo.send(Server.standing_rules.set_aside(Seen.of(rules_of(bo).in_force[0])))
    }

    expect ann.send(Server.several.put_forward(listed, 60)) fails e
      and e.message.contains(
        if change == "edited" { "“Milk” has been edited" } else { "the rule for Groceries" }
      )
    expect private_titles(ann) == ["Lamp", "Milk"]
    expect bo.send(Server.agenda.current()).my_turn.is_empty()
  })
}

test "if two tabs act on lists that overlap, just one of them does anything" with scenarios {
  play(() => {
    (ann, bo) = couple()
    ticked = add_all(ann, [bought("Jam", 3.00), bought("Milk", 2.50), bought("Tea", 4.00)])
    calls = [
      Server.several.put_forward(as_shown(ann, ticked[..2]), 50),
      Server.several.delete(ticked[1..].reversed()),
    ]
    simulate(only: [], () => {
      worked = tasks.map_index(2, i => ann.post_call(calls[i]).status() == 200)
      expect worked[0] != worked[1]
      expect private_titles(ann) == [if worked[0] { "Tea" } else { "Jam" }]
      expect bo.send(Server.agenda.current()).my_turn.size == if worked[0] { 2 } else { 0 }
    })
  })
}

test "a crash puts all of them forward or none, and they wait in the order listed" with scenarios {
  play(() => {
    (ann, bo) = even_couple_with_sixty_forty()
    titles = ["F", "A", "E", "B", "D", "C"]
    ticked = add_all(ann, titles.map(title => bought(title, 10.00, :home)))
    call = Server.several.put_forward(as_shown(ann, ticked), 50)
    retrying = ann.with_header("idempotency-key", "several")
    _ = simulate(() => retrying.post_call(call))
    expect private_titles(ann).size is 0 | 6
    retrying.send(call)
    expect bo.send(Server.agenda.current()).my_turn.map(it => it.purchase.title[..]) == titles
    expect private_titles(ann).is_empty()
  })
}

// Opens Ann's dialog on a purchase that the rule covers, one that she took back and one with no
// rule.
fn tick_market_wine_and_lamp(ann: TestClient) -> BrowserTab {
  wine = offer(ann, bought("Wine", 9.00, on: "2027-02-02"))
  take_it_back(ann, wine)
  _ = add_all(ann, [
    bought("Market", 84.37, on: "2027-02-03"),
    bought("Lamp", 80.01, :home, on: "2027-02-01"),
    bought("Ring", 900.00, :gifts),
  ])

  tab = ann.open_tab("/private")
  for title in ["Lamp", "Market", "Wine"] { tab.click("Select {title}") }
  tab.click("Put forward together")
  tab
}

test "a rule settles what it can, and the rest wait at the percentage that's typed"
    with scenarios, test_tabs {
  play(() => {
    (ann, bo) = even_couple_with_sixty_forty()
    tab = tick_market_wine_and_lamp(ann)
    tab.type("Your percentage", "25")
    expect tab.texts(css(".listed .theirs")) == ["Bo $33.74", "Bo $6.75", "Bo $60.00"]
    tab.type("Your percentage", "101")
    expect tab.is_disabled("Send to Bo")
    tab.type("Your percentage", "50%")
    expect tab.texts(css(".listed :is(h3, .share, .status)")) == [
      "Market", "You $50.63", "Bo $33.74", "Counts at once, by your rule",
      "Wine", "You $4.50", "Bo $4.50", "Waits for Bo, since you took it back",
      "Lamp", "You $40.01", "Bo $40.00", "Waits for Bo",
    ]
    expect tab.texts(css("dialog dd")) == ["$95.14", "$78.24", "$173.38"]
    expect tab.is_visible("$33.74 of Bo's share counts at once.")
    tab.set_network(each(:ok, :lost_reply(1)))
    tab.click("Send to Bo")
    wait(10s)
    expect tab.count(css("dialog")) == 0 and tab.is_visible("1 purchase, $900.00")
    expect february_balance(bo) == -33.74

    bos_tab = bo.open_tab("/")
    expect bos_tab.texts(css("#open-to-question a")) == ["Market"]
    expect bos_tab.texts(css("#my-turn h3")) == ["Wine", "Lamp"]
    bos_tab.click("Tick all 2")
    bos_tab.click("Accept together")
    expect bos_tab.texts(css(".movements :is(dt, dd)"))
      == ["February 2027 moves $44.50 in Ann's favor", "You owe Ann $33.74 → You owe Ann $78.24"]
    bos_tab.click("Agree to all")
    expect february_balance(bo) == -78.24
  })
}

test "if the rule is ended while the dialog is open, sending its terms leaves them all private"
    with scenarios, test_tabs {
  play(() => {
    (ann, bo) = even_couple_with_sixty_forty()
    tab = tick_market_wine_and_lamp(ann)
    bo.send(Server.standing_rules.set_aside(Seen.of(rules_of(bo).in_force[0])))
    wait(each(0s, 5s))
    tab.click("Send to Bo")
    expect tab.has_text(
      css("dialog"),
      "Nothing was put forward, because the rule for Groceries has been",
    )
    expect private_titles(ann) == ["Lamp", "Market", "Ring", "Wine"]

    wait(2s)
    tab.click("Cancel")
    tab.click("Put forward together")
    expect tab.texts(css(".listed .theirs")) == ["Bo $42.18", "Bo $4.50", "Bo $40.00"]
    tab.click("Send to Bo")
    expect private_titles(ann) == ["Ring"] and february_balance(bo) == 0
  })
}

// ## Accepting

test "of two splits that are accepted together three times, the one listed last is suggested"
    with scenarios {
  play(() => {
    (ann, bo) = couple()
    percents: List<Percent> =
      each([50, 50, 50, 70, 70, 70], [70, 50, 70, 50, 70, 50], [50, 70, 70, 70, 50, 50])
    for percent in percents { _ = offer(ann, bought("Lunch", 10.00), :percent(percent)) }
    expect bo.send(Server.several.accept(waiting_for(bo).reversed())) fails e
      and e.message.contains("in the order")
    bo.send(Server.several.accept(waiting_for(bo)))
    expect rules_of(ann).to_sign.map(rule => rule.terms.my_percent) == [percents[5]]
  })
}

test "nobody accepts their own offer, or another household's, along with others" with scenarios {
  play(() => {
    ((ann, bo), (mal, cy)) = (couple(), couple("Mal", "Cy"))
    _ = offer(ann, bought("Sofa", 800.00))
    (buyer, partner) = if each(true, false) { (copy bo, ann) } else { (mal, cy) }
    _ = offer(buyer, bought("Lamp", 30.00))
    expect bo.send(Server.several.accept(waiting_for(bo) + waiting_for(partner))) fails _
    expect march_balance(bo) == 0 and march_balance(partner) == 0
  })
}

test "if one accepts several as the other takes one back, all are accepted or none" with scenarios {
  play(() => {
    (ann, bo) = couple()
    ids = [offer(ann, bought("Sofa", 800.00)), offer(ann, bought("Lamp", 30.00))]
    moves = [
      (copy bo, Server.several.accept(waiting_for(bo))),
      (copy ann, taking_back(ann, ids[1])),
    ]

    simulate(only: [], () => {
      worked = tasks.map_index(2, i => moves[i].0.post_call(moves[i].1).status() == 200)
      expect worked[0] != worked[1]
      expect march_balance(ann) == if worked[0] { 415.00 } else { 0 }
    })
  })
}

test "offers aren't accepted if one is taken back meanwhile, and three together suggest a rule"
    with scenarios, test_tabs {
  play(() => {
    (ann, bo) = even_couple_with_sixty_forty()
    prices: List<Price> = [10.00, 20.00, 30.00]
    ids = prices.map(
      price => offer(ann, bought("Meal {price}", price, :eating_out, on: "2027-02-10"))
    )
    tab = bo.open_tab("/")
    for price in prices.reversed() { tab.click("Select Meal {price}") }
    tab.click("Accept together")
    expect tab.texts(css(".listed .mine")) == ["You $5.00", "You $10.00", "You $15.00"]
    take_it_back(ann, ids[2])
    wait(each(0s, 5s))
    tab.click("Agree to all")
    expect tab.screen().contains("Nothing was accepted, because “Meal 30.00” has been")
    expect waiting_for(bo).size == 2 and february_balance(bo) == 0

    own = copy ann.send(Server.purchases.list())[0]
    _ = ann.send(Server.negotiation.put_forward(Seen.of(own), :percent(50), ""))
    wait(2s)
    tab.click("Tick all 3")
    tab.click("Accept together")
    tab.click("Cancel")
    expect waiting_for(bo).size == 3
    tab.click("Accept together")
    tab.click("Agree to all")
    expect tab.is_visible("You owe Ann $30.00") and tab.count(css("dialog")) == 0
    expect tab.texts(css("#my-turn h3")) == ["Eating out: half each"]
    expect bo.send(Server.shared.one(ids[0])).conversation.map(it => it.move)
      == [:offered, :accepted]
  })
}

test "the dialog moves each month by what's new, for the offers that a search finds"
    with scenarios, test_tabs {
  play(() => {
    (ann, bo) = couple()
    reopened = offer(ann, bought("Shop sofa", 800.00))
    agree_to(bo, reopened)
    ann.send(Server.negotiation.counter(latest(ann, reopened), :percent(60), "I use it more"))
    his_own = offer(bo, bought("Shop gas", 60.00, on: "2027-02-28"))
    ann.send(Server.negotiation.counter(latest(ann, his_own), :amount(10.00), ""))
    _ = offer(ann, bought("Shop milk", 2.50))
    _ = offer(ann, bought("Shop hat", 25.00, on: "2027-01-05"), :percent(100))
    _ = offer(ann, bought("Ring", 900.00))

    tab = bo.open_tab("/")
    tab.type("Search", "shop")
    wait(1s)
    tab.click("Tick all 4")
    tab.click("Accept together")
    expect tab.is_visible("Ann paid. Your share is $400.00 now. Ann: “I use it more”")
    expect tab.texts(css(".movements :is(dt, dd)")) == [
      "January 2027 doesn't move",
      "You're even → You're even",
      "February 2027 moves $10.00 in your favor",
      "You're even → Ann owes you $10.00",
      "March 2027 moves $78.75 in your favor",
      "You owe Ann $400.00 → You owe Ann $321.25",
    ]
    tab.click("Agree to all")
    expect february_balance(bo) == 10.00 and march_balance(bo) == -321.25

    // The search that hides the last offer can still be cleared.
    tab.type("Search", "")
    wait(1s)
    expect tab.texts(css("#my-turn article:not(.rule-card) h3")) == ["Ring"]
  })
}

test "leaving the screen withdraws its question" with scenarios, test_tabs {
  play(() => {
    (ann, bo) = couple()
    for title in ["Milk", "Tea"] { _ = offer(ann, bought(title, 2.50)) }
    tab = bo.open_tab("/rules")
    tab.click(css("nav a[href='/']"))
    tab.click("Tick all 2")
    tab.click("Accept together")
    tab.back()
    tab.forward()
    expect tab.count(css("dialog")) == 0 and waiting_for(bo).size == 2
  })
}

// ## Against the single moves

// All that someone can see, without its ids and times.
fn everything(person: TestClient) -> List<Text> {
  (agenda, book) = (person.send(Server.agenda.current()), rules_of(person))
  agreed = person.send(Server.months.statement(march)).lines
    .map(it => person.send(Server.shared.one(it.id)))
  shared = (agenda.my_turn + agenda.their_turn + agenda.lately_agreed + agreed).map(it => {
    turns = it.conversation.map(
      turn => "{turn.is_mine} {turn.move.name} {turn.division.mine} {turn.note}"
    )
    "{it.purchase.title} {it.is_by_rule} {turns.join(", ")}"
  })

  suggested = book.to_sign.map(it => it.terms) + book.forming.map(it => it.terms)
  shared
    + private_titles(person)
    + suggested.map(it => "{it.category.name} {it.my_percent}")
    + ["{march_balance(person)}"]
}

// One of the two enters, takes back, deletes and puts forward at random, and the other accepts.
fn shop_at_random(people: (TestClient, TestClient), seed: u32, is_together: Bool) {
  sign_sixty_forty_without_debt(people.0, people.1)
  var dice = random.new(seed)
  categories: List<Category> = [:groceries, :pets]
  for round in 0..4 {
    (buyer, partner, rules_percent) = if dice.below(2) == 0 {
      (people.0, people.1, 60)
    } else {
      (people.1, people.0, 40)
    }

    for i in 0..6 {
      purchase = bought(
        "Shop {round}.{i / 2}",
        Money.units(1 + dice.below(3) * 500),
        categories[dice.below(2)],
      )
      if dice.below(3) > 0 {
        _ = buyer.send(Server.purchases.add(purchase))
      } else {
        take_it_back(buyer, offer(buyer, purchase))
      }
    }

    var ticked = buyer.send(Server.purchases.list())
    dice.shuffle(edit ticked)
    (deleted, offered, percent) =
      (ticked[..1], ticked[1..2 + dice.below(5)], 50 + 10 * dice.below(2))
    if is_together {
      buyer.send(Server.several.delete(deleted))
      buyer.send(Server.several.put_forward(as_shown(buyer, offered), percent))
    } else {
      for own in deleted { buyer.send(Server.purchases.delete(Seen.of(own))) }
      for own in offered {
        is_covered = own.purchase.category is :groceries and not own.was_taken_back
        part = Split.percent(if is_covered { rules_percent } else { percent })
        _ = buyer.send(Server.negotiation.put_forward(Seen.of(own), part, ""))
      }
    }

    var accepted = List<ListedOffer>()
    for it in waiting_for(partner) {
      if dice.below(4) > 0 { accepted.push(it) }
    }

    if is_together and not accepted.is_empty() {
      partner.send(Server.several.accept(accepted))
    } else {
      for it in accepted { agree_to(partner, it.version.id) }
    }
  }
}

test "acting on several leaves a household as acting on each in turn does" (seed: u32)
    with scenarios {
  set_time_limit(5m)
  play(() => {
    (together, in_turn) = (couple(), couple("Cy", "Di"))
    shop_at_random(together, seed, true)
    shop_at_random(in_turn, seed, false)
    expect everything(together.0) == everything(in_turn.0)
    expect everything(together.1) == everything(in_turn.1)
  })
}
