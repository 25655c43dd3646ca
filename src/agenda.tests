import calls { Seen }
import test_tabs { css }
import server/scenarios { TestClient, becomes_true, kill, start, wait }
import ../share/money { Money }
import ./main { play }
import ./months { march_balance }
import ./negotiation { agree_to, latest, offer, take_it_back }
import ./pairing { couple }
import ./purchases { add_by_form, bought }
import ./repayments { first_repayment, repaying }
import ./several { ListedOffer }
import ./standing_rules { agree_on_groceries, even_couple_with_halves, rules_of }

pub fn waiting_for(person: TestClient) -> List<ListedOffer> {
  person.send(Server.agenda.current()).my_turn
    .map(it => ListedOffer { version: it.version, title: it.purchase.title })
}

test "a purchase reaches the partner's browser only once it's put forward"
    with scenarios, test_tabs {
  play(() => {
    (ann, bo) = couple()
    (anns_tab, bos_tab) = (ann.open_tab("/private"), bo.open_tab("/"))
    add_by_form(anns_tab, "Teapot", "30")
    wait(5s)
    expect bos_tab.has_text(css("#my-turn"), "Nothing needs your answer.")
    expect not bos_tab.received_text().contains("Teapot")

    anns_tab.click("Put forward Teapot")
    anns_tab.set_network(each(:ok, :lost_request(1), :lost_reply(1)))
    anns_tab.click("Send to Bo")
    wait(45s)
    expect bos_tab.texts(css("#my-turn h3")) == ["Teapot"]
    expect anns_tab.has_text(css(".empty"), "You have no private purchases.")
  })
}

test "the first screen sorts purchases by whose turn it is, after a restart too"
    with scenarios, test_tabs {
  play(() => {
    (ann, bo) = couple()
    _ = offer(bo, bought("Lamp", 30.00), :percent(20))
    _ = offer(bo, bought("Rug", 90.00))
    _ = offer(ann, bought("Sofa", 800.00))
    agree_to(bo, offer(ann, bought("Milk", 2.00), :percent(75)))
    kill()
    start([])

    tab = ann.open_tab("/")
    expect tab.texts(css("#my-turn h3")) == ["Lamp", "Rug"]
      and tab.texts(css("nav .badge")) == ["2"]
    expect tab.texts(css("#their-turn h3")) == ["Sofa"]
    tab.click("Accept Lamp")
    tab.click("Agree")
    expect tab.texts(css("aside li a")) == ["Lamp", "Milk"]
    expect tab.texts(css("aside li small"))
      == ["Your share: $24.00 of $30.00", "Your share: $1.50 of $2.00"]
  })
}

test "only the six latest agreements are listed" with scenarios, test_tabs {
  play(() => {
    (ann, bo) = couple()
    for number in 1..=7 { agree_to(bo, offer(ann, bought("{number}", 2.00))) }
    expect bo.open_tab("/").texts(css("aside li a")) == ["7", "6", "5", "4", "3", "2"]
  })
}

// ## What's open to question

test "the first screen lists all ten purchases that a rule settled, until their week is over"
    with scenarios, test_tabs {
  play(() => {
    (ann, bo) = even_couple_with_halves()
    titles = List.filled_by(10, i => "Shop {i}")
    for title in titles {
      _ = offer(ann, bought(title, 10.00))
      wait(1m)
    }

    tab = bo.open_tab("/")
    expect tab.texts(css("#open-to-question a")) == titles
    expect tab.texts(css("#open-to-question small:last-child"))
      == List.filled_by(10, i => "Until Mar 8, 2027, 9:0{i} AM")
    expect tab.is_visible("You owe Ann $50.00")

    wait(24h * 8)
    expect becomes_true(1m, () => not tab.is_visible("Open to question"))
    expect tab.is_visible("You owe Ann $50.00")
  })
}

test "it lists only a partner's purchases, and only those that a proposal would take out"
    with scenarios, test_tabs {
  play(() => {
    (ann, bo) = even_couple_with_halves()
    _ = offer(ann, bought("Last week's", 10.00))
    wait(168h)
    _ = offer(bo, bought("His own", 10.00))
    _ = offer(ann, bought("Unanswered", 10.00), :percent(70))
    agree_to(bo, offer(ann, bought("Accepted", 10.00), :percent(70)))
    _ = offer(ann, bought("Old receipt", 10.01, on: "2026-01-01"))

    tab = bo.open_tab("/")
    expect tab.texts(css("#open-to-question a, #open-to-question small"))
      == ["Old receipt", "Your share: $5.00 of $10.01", "Until Mar 15, 2027, 9:00 AM"]
    tab.click(css("#open-to-question a"))
    tab.click("Propose another split")
    tab.click("All Ann's")
    tab.click("Send to Ann")
    tab.back()
    expect not tab.is_visible("Open to question")
  })
}

// ## A card that changes just before it's pressed

// `question` is what's asked about the new card.
table Swap  | button: Str                   | question: Str            | yes: Str {
  split     | "Accept Sofa"                 | "is $800.00 of $800.00?" | "Agree"
  price     | "Accept Sofa"                 | "is $400.00 of $800.00?" | "Agree"
  rule      | "Sign the rule for Groceries" | "you 90%, Ann 10%"       | "Sign it"
  repayment | "It arrived"                  | "receive $400.00?"       | "I did"
}

// Gives Bo a fair card to answer, runs `meanwhile`, and then puts a worse one in its place.
fn swap_card(swap: Swap, ann: TestClient, bo: TestClient, meanwhile: fn()) {
  match swap {
    :split => {
      id = offer(ann, bought("Sofa", 800.00))
      agree_to(bo, id)
      ann.send(Server.negotiation.counter(latest(ann, id), :percent(60), ""))
      meanwhile()
      ann.send(Server.negotiation.keep_as_agreed(latest(ann, id)))
      wait(300ms)
      ann.send(Server.negotiation.counter(latest(ann, id), :percent(0), ""))
    }
    :price => {
      id = offer(ann, bought("Sofa", 80.00))
      meanwhile()
      take_it_back(ann, id)
      _ = offer(ann, bought("Sofa", 800.00))
    }
    :rule => {
      agree_on_groceries(ann, bo)
      waiting = List.filled_by(3, _ => offer(bo, bought("Beer", 10.00), :percent(90)))
      meanwhile()
      for id in waiting { agree_to(ann, id) }
    }
    :repayment => {
      agree_to(ann, offer(bo, bought("Sofa", 800.00)))
      ann.send(repaying(40.00, -400.00))
      meanwhile()
      ann.send(Server.repayments.remove(Seen.of(first_repayment(ann))))
      ann.send(repaying(400.00, -400.00))
    }
  }

  wait(1s)
}

// What someone owes, and what they've signed.
fn commitments(person: TestClient) -> (Money, List<Rule>) {
  (march_balance(person), rules_of(person).waiting_for_partner)
}

test "one press doesn't commit anyone to a card that has just replaced the one they read"
    with scenarios, test_tabs {
  play(() => {
    (ann, bo) = couple()
    (swap, tab) = (each(Swap.all), bo.open_tab("/"))
    swap_card(swap, ann, bo, () => wait(5s))
    before = commitments(bo)
    tab.click(swap.button)
    expect commitments(bo) == before
    expect tab.has_text(css("dialog"), swap.question)
    tab.click(swap.yes)
    expect commitments(bo) != before
  })
}

test "a yes isn't taken for a card that came while the question was open"
    with scenarios, test_tabs {
  play(() => {
    (ann, bo) = couple()
    (swap, tab) = (each(Swap.all), bo.open_tab("/"))
    swap_card(swap, ann, bo, () => {
      wait(5s)
      tab.click(swap.button)
    })

    // A question goes when its card does. Only a rule's card stays, with other terms.
    before = commitments(bo)
    expect tab.screen().contains("changed before you could answer") == (swap is not :rule)
    if swap is :rule { tab.click(swap.yes) }
    expect commitments(bo) == before
  })
}
