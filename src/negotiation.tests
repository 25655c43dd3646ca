import calls { ExportCall }
import tasks
import test_tabs { css }
import server/scenarios { TestClient, wait }
import ../share/purchase { Purchase }
import ./main { play }
import ./pairing { couple }
import ./purchases { add_by_form, bought }
import ./agenda

// Enters a purchase and puts it forward. Returns its id.
pub fn offer(
  buyer: TestClient,
  purchase: Purchase,
  my_part: Split = :percent(50),
  note: Note = "",
) -> Text {
  own = buyer.send(Server.purchases.add(purchase))
  buyer.send(Server.negotiation.put_forward(Seen.of(own), my_part, note))
}

pub fn latest(person: TestClient, id: Str) -> Seen<Version> {
  Seen.of(person.send(Server.shared.one(id)).version)
}

pub fn agree_to(person: TestClient, id: Str) {
  person.send(Server.negotiation.accept(latest(person, id)))
}

// The call to take a purchase back, from a screen that's up to date.
pub fn taking_back(person: TestClient, id: Str) -> ExportCall<()> {
  Server.negotiation.take_back(latest(person, id))
}

pub fn take_it_back(person: TestClient, id: Str) { person.send(taking_back(person, id)) }

// The person's own share, and then their partner's.
pub fn agreed_shares(person: TestClient, id: Str) -> Text? {
  person.send(Server.shared.one(id)).agreed.map(it => "{it.mine} and {it.theirs}")
}

test "each partner names their own part, and sees their own share first" with scenarios {
  play(() => {
    (ann, bo) = couple()
    id = offer(ann, bought("Market", 48.31))
    bo.send(Server.negotiation.counter(latest(bo, id), :amount(12.00), "The wine is yours"))
    expect agreed_shares(ann, id) is none
    agree_to(ann, id)
    expect agreed_shares(ann, id) == "36.31 and 12.00"
    expect agreed_shares(bo, id) == "12.00 and 36.31"
  })
}

test "a share can't be more than the price, and a refused purchase stays private" with scenarios {
  play(() => {
    (ann, bo) = couple()
    expect offer(ann, bought("Milk", 2.50), :amount(2.51)) fails e
      and e.message == "Your share can't be more than the price."
    id = offer(ann, bought("Tea", 4.00))
    expect bo.send(Server.negotiation.counter(latest(bo, id), :amount(4.01), "")) fails e
      and e.kind is :invalid
    expect ann.send(Server.purchases.list()).map(own => own.purchase) == [bought("Milk", 2.50)]
  })
}

test "an old screen can't accept an offer that has been replaced" with scenarios {
  play(() => {
    (ann, bo) = couple()
    id = offer(ann, bought("Sofa", 800.00))
    stale = latest(bo, id)
    bo.send(Server.negotiation.counter(stale, :percent(20), ""))
    ann.send(Server.negotiation.counter(latest(ann, id), :percent(0), ""))
    expect bo.send(Server.negotiation.accept(stale)) fails e and e.code == "changed_elsewhere"
  })
}

test "one partner can't make a conversation grow for ever" with scenarios {
  play(() => {
    (ann, bo) = couple()
    id = offer(ann, bought("Sofa", 800.00))
    agree_to(bo, id)
    for _ in 0..49 {
      bo.send(Server.negotiation.counter(latest(bo, id), :percent(10), ""))
      bo.send(Server.negotiation.keep_as_agreed(latest(bo, id)))
    }

    expect bo.send(Server.negotiation.counter(latest(bo, id), :percent(10), "")) fails e
      and e.message.contains("can't have any more offers")
    expect agreed_shares(bo, id) == "400.00 and 400.00"
    take_it_back(ann, id)
  })
}

test "only the buyer can take a purchase back, and then it's private again" with scenarios {
  play(() => {
    (ann, bo) = couple()
    id = offer(ann, bought("Ring", 900.00))
    expect take_it_back(bo, id) fails e and e.kind is :forbidden
    take_it_back(ann, id)
    expect latest(bo, id) fails e and e.kind is :not_found
    [ring] = ann.send(Server.purchases.list()) else panic("it should be listed once")
    expect bo.send(Server.negotiation.put_forward(Seen.of(ring), :percent(0), "")) fails e
      and e.kind is :not_found
  })
}

test "of two purchases that are alike, only the one that's named moves" with scenarios {
  play(() => {
    (ann, bo) = couple()
    milk = bought("Milk", 2.50)
    kept_private = ann.send(Server.purchases.add(milk))
    (first, second) = (offer(ann, milk), offer(ann, milk))
    expect ann.send(Server.purchases.list()) == [kept_private]

    take_it_back(ann, second)
    expect bo.send(Server.agenda.current()).my_turn.map(it => it.version.id) == [first]
    expect ann.send(Server.purchases.list()).map(own => own.purchase) == [milk, milk]
  })
}

test "if one accepts as the other takes back, just one of them succeeds" with scenarios {
  play(() => {
    (ann, bo) = couple()
    seen = latest(bo, offer(ann, bought("Sofa", 800.00)))
    moves = [(ann, Server.negotiation.take_back(seen)), (bo, Server.negotiation.accept(seen))]
    simulate(only: [], () => {
      replies = tasks.map_index(2, i => moves[i].0.post_call(moves[i].1))
      expect replies.count(reply => reply.status() == 200) == 1
    })
  })
}

test "a purchase isn't lost or doubled by a crash as it's put forward" with scenarios {
  play(() => {
    (ann, bo) = couple()
    sofa = ann.send(Server.purchases.add(bought("Sofa", 800.00)))
    call = Server.negotiation.put_forward(Seen.of(sofa), :percent(50), "")
    retrying = ann.with_header("idempotency-key", "sofa")
    _ = simulate(() => retrying.post_call(call))
    expect bo.send(Server.shared.one(retrying.send(call))).purchase == sofa.purchase
    expect ann.send(Server.purchases.list()).is_empty()
  })
}

test "a purchase isn't lost or doubled by a crash as it's taken back" with scenarios {
  play(() => {
    (ann, bo) = couple()
    call = taking_back(ann, offer(ann, bought("Sofa", 800.00)))
    retrying = ann.with_header("idempotency-key", "sofa")
    _ = simulate(() => retrying.post_call(call))
    retrying.send(call)
    expect bo.send(Server.agenda.current()).my_turn.is_empty()
    expect ann.send(Server.purchases.list()).map(own => own.purchase) == [bought("Sofa", 800.00)]
  })
}

// ## Through the page

test "the dialog shows both shares of whatever is chosen" with scenarios, test_tabs {
  play(() => {
    tab = couple().0.open_tab("/private")
    add_by_form(tab, "Market", "10.01")
    tab.click("Put forward Market")
    expect tab.texts(css(".share")) == ["You $5.01 50%", "Bo $5.00 50%"]
    tab.click("All Bo's")
    expect tab.texts(css(".share")) == ["You $0.00 0%", "Bo $10.01 100%"]
    tab.type("Your percentage", "70")
    expect tab.texts(css(".share")) == ["You $7.01 70%", "Bo $3.00 30%"]
    expect tab.attribute(css(".bar .mine"), "style")?.contains("701") == true
    expect tab.attribute(css(".bar .theirs"), "style")?.contains("300") == true

    tab.click("Name an exact amount")
    for mistake in ["10.02", "-1", "two", ""] {
      tab.type("Your share", "2.5")
      expect tab.texts(css(".share")) == ["You $2.50", "Bo $7.51"]
      tab.type("Your share", mistake)
      expect tab.is_visible("Enter an amount from 0 to $10.01.") and tab.is_disabled("Send to Bo")
    }
  })
}

test "a percentage can be typed or slid to, and a mistyped one can't be sent"
    with scenarios, test_tabs {
  play(() => {
    tab = couple().0.open_tab("/private")
    add_by_form(tab, "Market", "10")
    tab.click("Put forward Market")
    expect tab.value("Your percentage") == "50"
    for mistake in ["101", "-1", "33.3", "half", ""] {
      tab.type("Your percentage", "37%")
      expect tab.texts(css(".share")) == ["You $3.70 37%", "Bo $6.30 63%"]
      expect tab.value("Slide to a percentage") == "37"
      tab.type("Your percentage", mistake)
      expect tab.is_visible("Enter a whole percentage from 0 to 100.")
        and tab.is_disabled("Send to Bo")
      expect tab.value("Your percentage") == mistake
    }

    tab.click("All mine")
    expect tab.value("Your percentage") == "100"
    tab.type("Slide to a percentage", "20")
    expect tab.value("Your percentage") == "20"
    expect tab.texts(css(".share")) == ["You $2.00 20%", "Bo $8.00 80%"]
  })
}

test "two partners haggle, and each sees the other's moves" with scenarios, test_tabs {
  play(() => {
    (ann, bo) = couple()
    address = "/shared/{offer(ann, bought("Market", 10.01))}"
    (anns_tab, bos_tab) = (ann.open_tab(address), bo.open_tab(address))
    expect not anns_tab.is_visible("Accept Market") and not bos_tab.is_visible("Take back Market")
    expect bos_tab.is_visible("Ann paid · Mar 1, 2027 · Groceries")
    expect anns_tab.texts(css("h1")) == ["Waiting for Bo"]
      and bos_tab.texts(css("h1")) == ["Your turn"]
    bos_tab.click("Counter Market")
    bos_tab.click("Send to Ann")
    expect bos_tab.is_visible("That's what was offered. Accept it, or choose another split.")
    bos_tab.type("Your percentage", "30")
    expect bos_tab.texts(css("dialog .share")) == ["You $3.00 30%", "Ann $7.01 70%"]
    bos_tab.type("Say why (optional)", "Mostly your wine")
    bos_tab.click("Send to Ann")

    wait(2s)
    expect anns_tab.is_visible("Bo: “Mostly your wine”")
    anns_tab.click("Accept Market")
    anns_tab.click("Agree")
    expect anns_tab.texts(css(".conversation p")) == [
      "You offered $5.01 for you and $5.00 for Bo",
      "Bo offered $7.01 for you and $3.00 for Bo",
      "“Mostly your wine”",
      "You accepted $7.01 for you and $3.00 for Bo",
    ]
  })
}

test "an agreement is reopened, kept, and then taken back" with scenarios, test_tabs {
  play(() => {
    (ann, bo) = couple()
    id = offer(ann, bought("Sofa", 800.00), :percent(60))
    agree_to(bo, id)
    tab = ann.open_tab("/shared/{id}")
    tab.click("Propose another split")
    tab.click("All Bo's")
    tab.click("Send to Bo")
    expect tab.is_visible("Until you both agree to change it, your share stays $480.00.")
    tab.click("Keep as agreed")
    expect tab.texts(css(".share")) == ["You $480.00 60%", "Bo $320.00 40%"]
    watching = bo.open_tab("/shared/{id}")
    tab.click("Take back Sofa")
    tab.click("Make it private")
    expect tab.address() == "/private" and tab.is_visible("1 purchase, $800.00")
    wait(5s)
    expect watching.has_text(css("h1"), "taken back") and not watching.screen().contains("Sofa")
  })
}

test "the purchase that was just added can be put forward from its toast"
    with scenarios, test_tabs {
  play(() => {
    tab = couple().0.open_tab("/private")
    add_by_form(tab, "Ring", "900")
    add_by_form(tab, "Milk", "2")
    tab.click("Put it forward")
    tab.click("Send to Bo")
    expect tab.is_visible("Bo can now see Milk.") and tab.is_visible("1 purchase, $900.00")
  })
}
