import calls { Seen }
import tasks
import test_tabs { css }
import server/scenarios { TestClient, wait }
import ../share/split { Split }
import ./agenda
import ./main { play }
import ./months { march, march_balance }
import ./negotiation { agree_to, agreed_shares, latest, offer, take_it_back }
import ./pairing { couple }
import ./purchases { add_by_form, bought }
import ./repayments { repaying }
import ./take_backs { march_records }

// Groceries are 60% Ann's and 40% Bo's.
pub const anns_terms = MyTerms { category: :groceries, my_percent: 60 }
pub const bos_terms = MyTerms { category: :groceries, my_percent: 40 }

pub fn agree_on_groceries(ann: TestClient, bo: TestClient, times: Int = 3) {
  for _ in 0..times {
    agree_to(bo, offer(ann, bought("Market", 10.00), :percent(60)))
  }
}

// The three agreements that led to it leave Bo owing 12.00 for March.
pub fn sign_sixty_forty_with_debt(ann: TestClient, bo: TestClient) {
  agree_on_groceries(ann, bo)
  ann.send(Server.standing_rules.sign(anns_terms))
  bo.send(Server.standing_rules.sign(bos_terms))
}

// Bo's share of each agreement is under a cent, and they're all from 2026.
pub fn sign_sixty_forty_without_debt(ann: TestClient, bo: TestClient) {
  for _ in 0..3 {
    agree_to(bo, offer(ann, bought("Sweet", 0.01, on: "2026-12-01"), :percent(60)))
  }

  ann.send(Server.standing_rules.sign(anns_terms))
  bo.send(Server.standing_rules.sign(bos_terms))
}

pub fn even_couple_with_sixty_forty() -> (TestClient, TestClient) {
  (ann, bo) = couple()
  sign_sixty_forty_without_debt(ann, bo)
  (ann, bo)
}

// They've signed for half each of the groceries, and have nothing in March.
pub fn even_couple_with_halves() -> (TestClient, TestClient) {
  (ann, bo) = couple()
  for _ in 0..3 {
    agree_to(bo, offer(ann, bought("Sweet", 0.01, on: "2027-01-01")))
  }

  for person in [copy ann, copy bo] {
    person.send(Server.standing_rules.sign(MyTerms { category: :groceries, my_percent: 50 }))
  }

  (ann, bo)
}

pub fn rules_of(person: TestClient) -> Rulebook { person.send(Server.standing_rules.list()) }

test "only a suggested split can be signed, and the third agreement suggests it" with scenarios {
  play(() => {
    (ann, bo) = couple()
    agree_on_groceries(ann, bo, times: 2)
    expect rules_of(bo) == Rulebook { forming: [Forming { terms: bos_terms, missing: 1 }] }
    expect ann.send(Server.standing_rules.sign(anns_terms)) fails e and e.kind is :invalid

    agree_to(ann, offer(bo, bought("Bakery", 5.00), :amount(2.00)))
    expect rules_of(ann).to_sign.map(rule => rule.terms) == [anns_terms]
    ann.send(Server.standing_rules.sign(anns_terms))
    expect bo.send(Server.standing_rules.sign(anns_terms)) fails e and e.kind is :invalid
  })
}

test "partners who sign at the same moment sign the same rule" with scenarios {
  play(() => {
    (ann, bo) = couple()
    agree_on_groceries(ann, bo)
    signers = [(copy ann, anns_terms), (bo, bos_terms)]
    simulate(only: [], () => {
      _ = tasks.map_index(2, i => signers[i].0.post_call(Server.standing_rules.sign(signers[i].1)))
      expect rules_of(ann).in_force.map(rule => rule.terms) == [anns_terms]
    })
  })
}

test "once a suggestion is declined, it can't be signed until three more agreements"
    with scenarios {
  play(() => {
    (ann, bo) = couple()
    agree_on_groceries(ann, bo)
    bo.send(Server.standing_rules.set_aside(Seen.of(rules_of(bo).to_sign[0])))
    agree_on_groceries(ann, bo, times: 2)
    expect ann.send(Server.standing_rules.sign(anns_terms)) fails e
      and e.message == "That rule has been set aside, or is no longer suggested."
    agree_on_groceries(ann, bo, times: 1)
    ann.send(Server.standing_rules.sign(anns_terms))
  })
}

test "a rule settles what's put forward after the second signature, until it's ended"
    with scenarios {
  play(() => {
    (ann, bo) = couple()
    bread = bought("Bread", 5.00)
    agree_on_groceries(ann, bo)
    for _ in 0..2 { ann.send(Server.standing_rules.sign(anns_terms)) }
    too_early = offer(ann, bread, :percent(60))
    bo.send(Server.standing_rules.sign(bos_terms))
    covered = [offer(ann, bread, :percent(60)), offer(bo, bread, :percent(40))]
    other_split = offer(bo, bread, :percent(60))
    other_category = offer(ann, bought("Vet", 90.00, :pets), :percent(60))
    bo.send(Server.standing_rules.set_aside(Seen.of(rules_of(bo).in_force[0])))
    too_late = offer(ann, bread, :percent(60))

    for id in covered { expect agreed_shares(ann, id) == "3.00 and 2.00" }
    for id in [too_early, other_split, other_category, too_late] {
      expect agreed_shares(ann, id) is none
    }
  })
}

test "every category can have a rule, which another household can't see or sign" with scenarios {
  play(() => {
    ((ann, bo), (mal, _)) = (couple(), couple("Mal", "Cy"))
    for i, category in Category.all {
      (terms, purchase) = (MyTerms { category, my_percent: i }, bought("Thing", 10.00, category))
      for _ in 0..3 { agree_to(bo, offer(ann, purchase, :percent(i))) }
      ann.send(Server.standing_rules.sign(terms))
      expect mal.send(Server.standing_rules.sign(terms)) fails e and e.kind is :invalid
      bo.send(Server.standing_rules.sign(MyTerms { category, my_percent: 100 - i }))
      expect agreed_shares(bo, offer(ann, purchase, :percent(i))) is not none
    }

    expect rules_of(bo).in_force.size == Category.all.size and rules_of(mal) == Rulebook {}
  })
}

test "a purchase that a rule settled stops counting if it's questioned" with scenarios {
  play(() => {
    (ann, bo) = couple()
    sign_sixty_forty_with_debt(ann, bo)
    id = offer(ann, bought("Television", 900.00), :percent(60))
    bo.send(Server.negotiation.counter(latest(bo, id), :percent(0), "That isn't food"))
    expect agreed_shares(bo, id) is none
  })
}

test "after a week, what a rule settled is the rule's until they agree on another split"
    with scenarios {
  play(() => {
    (ann, bo) = even_couple_with_halves()
    id = offer(ann, bought("Television", 800.00))
    bo.send(Server.standing_rules.set_aside(Seen.of(rules_of(bo).in_force[0])))
    wait(168h)
    bo.send(Server.negotiation.counter(latest(bo, id), :percent(0), ""))
    bo.send(Server.negotiation.keep_as_agreed(latest(bo, id)))
    bo.send(Server.negotiation.counter(latest(bo, id), :percent(0), ""))
    ann.send(Server.negotiation.counter(latest(ann, id), :percent(75), ""))
    lines = bo.send(Server.months.statement(march)).lines
    expect lines.map(it => "{it.mine} {it.is_by_rule}") == ["400.00 true"]
    expect rules_of(bo).forming.is_empty()

    agree_to(bo, id)
    new_lines = bo.send(Server.months.statement(march)).lines
    expect new_lines.map(it => "{it.mine} {it.is_by_rule}") == ["200.00 false"]
    expect rules_of(bo).forming.map(it => it.terms.my_percent) == [25]
  })
}

// ## Through the page

test "a purchase that's questioned, taken back and edited has to be accepted"
    with scenarios, test_tabs {
  play(() => {
    (ann, bo) = even_couple_with_halves()
    id = offer(ann, bought("Television", 800.00))
    expect march_balance(ann) == 400.00
    wait(167h + 59m)
    bos_tab = bo.open_tab("/shared/{id}")
    bos_tab.click("Propose another split")
    expect bos_tab.has_text(css("dialog .alert"), "out of the month's figure")
    bos_tab.click("All Ann's")
    bos_tab.click("Send to Ann")
    expect march_balance(ann) == 0

    tab = ann.open_tab("/")
    tab.click("Take back Television")
    tab.click("Make it private")
    expect march_records(bo).is_empty()
    tab.click("More for Television")
    tab.click("Edit")
    tab.type(css("dialog [autocomplete=off]"), "Big shop")
    tab.type(css("dialog [inputmode=decimal]"), "799")
    tab.click("Save")
    tab.click("Put forward Big shop")
    expect tab.has_text(css("dialog"), "It goes forward as an ordinary offer")
    expect not tab.has_text(css("dialog"), "agreed at once")
    tab.click("Send to Bo")
    expect march_balance(ann) == 0

    bos_tab.visit("/")
    bos_tab.click("Accept Big shop")
    bos_tab.click("Agree")
    expect bos_tab.is_visible("You owe Ann $399.50")
  })
}

test "a proposal after 168 hours changes a repaid month only if it's accepted"
    with scenarios, test_tabs {
  play(() => {
    (ann, bo) = even_couple_with_halves()
    address = "/shared/{offer(ann, bought("Television", 800.00))}"
    ann.send(repaying(400.00, 400.00))
    wait(168h)
    bos_tab = bo.open_tab(address)
    bos_tab.click("Propose another split")
    expect bos_tab.count(css("dialog .alert")) == 0
    bos_tab.click("All Ann's")
    bos_tab.click("Send to Ann")
    expect march_balance(ann) == 0

    tab = ann.open_tab("/")
    expect tab.is_visible("Until you both agree to change it, your share stays $400.00.")
    if each(true, false) {
      tab.click("Keep as agreed")
      expect tab.is_visible("Your share: $400.00 of $800.00, by rule")
      tab.click("Month")
      expect tab.texts(css("#figure, td .badge")) == ["You're even", "By rule"]
    } else {
      tab.click("Accept Television")
      tab.click("Agree")
      expect tab.is_visible("Your share: $800.00 of $800.00")
      tab.click("Month")
      expect tab.texts(css("#figure, td .badge")) == ["You owe Bo $400.00"]
    }
  })
}

test "a buyer's own proposal leaves it counting and open to question, and spares them no record"
    with scenarios, test_tabs {
  play(() => {
    (ann, bo) = even_couple_with_sixty_forty()
    address = "/shared/{offer(ann, bought("Feast", 100.00), :percent(60))}"
    ann.send(repaying(40.00, 40.00))
    wait(1h)
    tab = ann.open_tab(address)
    tab.click("Propose another split")
    expect tab.count(css("dialog .alert")) == 0
    tab.click("Half each")
    tab.click("Send to Bo")
    expect march_balance(ann) == 0
    bos_tab = bo.open_tab("/")
    expect bos_tab.texts(css("#open-to-question a")) == ["Feast"]

    match each("takes it back", "drops it", "is countered", "is countered on its page") {
      "takes it back" => {
        tab.click("Take back Feast")
        tab.click("Make it private")
        expect march_balance(ann) == -40.00
        expect march_records(ann) + march_records(bo) == ["60.00 and 40.00", "40.00 and 60.00"]
      }
      "drops it" => {
        tab.click("Keep as agreed")
        expect march_balance(ann) == 0 and bo.send(Server.agenda.open_to_question()).size == 1
      }
      next => {
        if next.ends_with("page") { bos_tab.visit(address) }
        bos_tab.click("Counter Feast")
        expect bos_tab.has_text(css("dialog .alert"), "out of the month's figure")
        bos_tab.click("All Ann's")
        bos_tab.click("Send to Ann")
        expect bo.send(Server.months.statement(march)).lines.is_empty()
      }
    }
  })
}

test "the warning leaves an open dialog when the week ends" with scenarios, test_tabs {
  play(() => {
    (ann, bo) = even_couple_with_halves()
    id = offer(ann, bought("Television", 800.00))
    wait(167h + 59m)
    tab = bo.open_tab("/shared/{id}")
    tab.click("Propose another split")
    expect tab.has_text(css("dialog .alert"), "out of the month's figure")
    wait(65s)
    expect tab.count(css("dialog .alert")) == 0
    tab.click("All Ann's")
    tab.click("Send to Ann")
    expect tab.is_visible("Until you both agree to change it, your share stays $400.00.")
  })
}

test "a habit becomes a suggestion, which each partner signs" with scenarios, test_tabs {
  play(() => {
    (ann, bo) = couple()
    agree_on_groceries(ann, bo, times: 1)
    (anns_tab, bos_tab) = (ann.open_tab("/"), bo.open_tab("/rules"))
    expect bos_tab.texts(css("aside p, aside small"))
      == ["Groceries: you 40%, Ann 60%", "2 more agreements to go"]

    agree_on_groceries(ann, bo, times: 2)
    wait(2s)
    expect anns_tab.texts(css("#my-turn h3")) == ["Groceries: you 60%, Bo 40%"]
    expect anns_tab.texts(css("nav .badge")) == ["1"]
    anns_tab.click("Sign the rule for Groceries")
    anns_tab.click("Sign it")
    expect anns_tab.texts(css("#their-turn h3")) == ["Groceries: you 60%, Bo 40%"]

    wait(2s)
    expect bos_tab.texts(css("#suggested .signatures small"))
      == ["Bo hasn't signed", "Ann signed on Mar 1, 2027"]
    bos_tab.click("Sign the rule for Groceries")
    bos_tab.click("Sign it")
    expect bos_tab.texts(css("#in-force h3")) == ["Groceries: you 40%, Ann 60%"]
  })
}

test "the dialog starts at the rule's split, and the rule can be ended" with scenarios, test_tabs {
  play(() => {
    (ann, bo) = couple()
    sign_sixty_forty_with_debt(ann, bo)
    tab = bo.open_tab("/private")
    add_by_form(tab, "Bread", "5")
    tab.click("Put forward Bread")
    expect tab.has_text(css("dialog"), "agreed at once")
    expect tab.texts(css(".share")) == ["You $2.00 40%", "Ann $3.00 60%"]
    tab.click("Send to Ann")
    tab.click("To decide")
    expect tab.is_visible("Your share: $2.00 of $5.00, by rule")
    tab.click("Month")
    expect tab.texts(css("td:has(.badge) a")) == ["Bread"]
    tab.click("Bread")
    expect tab.is_visible("You used your standing rule: $2.00 for you and $3.00 for Ann")

    tab.click("Rules")
    tab.click("End the rule for Groceries")
    tab.click("Set it aside")
    expect tab.is_visible("You ended it on Mar 1, 2027") and tab.count(css(".rule-card")) == 0
  })
}

test "what was taken back starts at the rule's split by itself, but not among several, and waits"
    with scenarios, test_tabs {
  play(() => {
    (ann, bo) = even_couple_with_sixty_forty()
    take_it_back(ann, offer(ann, bought("Wine", 10.00)))
    tab = ann.open_tab("/private")
    tab.click("Select Wine")
    tab.click("Put forward together")
    expect tab.texts(css(".listed .share")) == ["You $5.00", "Bo $5.00"]
    tab.click("Cancel")

    tab.click("Put forward Wine")
    expect tab.texts(css("dialog .share")) == ["You $6.00 60%", "Bo $4.00 40%"]
    tab.click("Send to Bo")
    tab.visit("/")
    expect tab.texts(css("#their-turn :is(h3, .share)"))
      == ["Wine", "You $6.00 60%", "Bo $4.00 40%"]
    tab.click("Month")
    expect tab.texts(css("#figure")) == ["You're even"] and march_balance(bo) == 0
  })
}

test "whoever signed is told that their partner declined" with scenarios, test_tabs {
  play(() => {
    (ann, bo) = couple()
    agree_on_groceries(ann, bo)
    ann.send(Server.standing_rules.sign(anns_terms))
    tab = bo.open_tab("/")
    tab.click("Decline the rule for Groceries")
    tab.click("Set it aside")
    expect ann.open_tab("/rules").is_visible("Bo declined it on Mar 1, 2027")
  })
}

test "whoever has signed, both partners read what the button that set a rule aside said"
    with scenarios, test_tabs {
  play(() => {
    (ann, bo) = couple()
    for _ in 0..3 {
      agree_to(bo, offer(ann, bought("Lunch", 20.00, :eating_out)))
    }

    (name, actor, partner) = if each(true, false) { ("Ann", ann, bo) } else { ("Bo", bo, ann) }
    (actor_signs, partner_signs, button, deed) = each(
      (false, false, "Decline", "declined it"),
      (false, true, "Decline", "declined it"),
      (true, false, "Withdraw", "withdrew"),
      (true, true, "End", "ended it"),
    )

    signing = Server.standing_rules.sign(MyTerms { category: :eating_out, my_percent: 50 })
    if actor_signs { actor.send(signing) }
    if partner_signs { partner.send(signing) }
    tab = actor.open_tab("/rules")
    tab.click("{button} the rule for Eating out")
    tab.click("Set it aside")
    expect tab.texts(css("aside small")) == ["You {deed} on Mar 1, 2027"]
    expect partner.open_tab("/rules").texts(css("aside small")) == ["{name} {deed} on Mar 1, 2027"]
  })
}

test "the dialog warns of just those proposals that change the figure" with scenarios, test_tabs {
  play(() => {
    (ann, bo) = couple()
    sign_sixty_forty_with_debt(ann, bo)
    stage = each("by rule", "by rule a week ago", "accepted", "offered")
    proposer = if stage == "offered" or each(false, true) { bo } else { ann }
    anns_part = Split.percent(if stage.starts_with("by rule") { 60 } else { 50 })
    id = offer(ann, bought("Feast", 1000.00), anns_part)
    if stage == "by rule a week ago" { wait(168h) }
    if stage == "accepted" { agree_to(bo, id) }

    (tab, figure) = (proposer.open_tab("/shared/{id}"), march_balance(ann))
    tab.click(if stage == "offered" { "Counter Feast" } else { "Propose another split" })
    is_warned = tab.has_text(css("dialog"), "out of the month's figure")
    tab.click("All mine")
    tab.click(css("dialog .primary"))
    expect proposer.send(Server.agenda.current()).their_turn.size == 1
    expect is_warned == (march_balance(ann) != figure)
  })
}
