import calls { ExportCall }
import tasks
import test_tabs { BrowserTab, css }
import server/scenarios { TestClient, becomes_true, kill, start, wait }
import ../share/money { Money }
import ./main { play }
import ./months { couple_with_history, february, march, march_balance }
import ./negotiation { agree_to, offer, take_it_back }
import ./pairing { couple }
import ./purchases { bought }

// The call to record a repayment for March, from a screen that shows `balance`.
pub fn repaying(amount: Sum, balance: Money) -> ExportCall<()> {
  Server.repayments.record(Seen.of(MonthBalance { month: march, balance }), amount)
}

pub fn first_repayment(person: TestClient) -> ShownRepayment {
  person.send(Server.months.statement(march)).repayments[0]
}

test "a repayment counts once its receiver confirms it, who then can't remove it" with scenarios {
  play(() => {
    (ann, bo) = couple_with_history()
    bo.send(repaying(300.00, -382.50))
    unconfirmed = first_repayment(bo)
    expect bo.send(Server.repayments.confirm(unconfirmed.id)) fails e and e.kind is :forbidden
    expect march_balance(ann) == 382.50
    ann.send(Server.repayments.confirm(unconfirmed.id))
    expect bo.send(Server.months.unsettled()).map(it => it.balance) == [-82.50, 30.00]

    expect ann.send(Server.repayments.remove(Seen.of(first_repayment(ann)))) fails e
      and e.kind is :forbidden
    expect bo.send(Server.repayments.remove(Seen.of(unconfirmed))) fails e
      and e.code == "changed_elsewhere"
    bo.send(Server.repayments.remove(Seen.of(first_repayment(bo))))
    expect march_balance(ann) == 382.50
  })
}

test "its receiver can't remove a repayment that's waiting" with scenarios {
  play(() => {
    (ann, bo) = couple()
    agree_to(ann, offer(bo, bought("Sofa", 800.00)))
    ann.send(repaying(400.00, -400.00))
    expect bo.send(Server.repayments.remove(Seen.of(first_repayment(bo)))) fails e
      and e.kind is :forbidden
    expect first_repayment(ann).amount == 400.00
  })
}

test "a repayment that both partners record at once is saved once" with scenarios {
  play(() => {
    (ann, bo) = couple_with_history()
    both = [(copy ann, repaying(100.00, 382.50)), (bo, repaying(100.00, -382.50))]
    simulate(only: [], () => {
      _ = tasks.map_index(2, i => both[i].0.post_call(both[i].1))
      expect ann.send(Server.months.statement(march)).repayments.size == 1
    })
  })
}

test "of two answers to one repayment at once, just one stands" with scenarios {
  play(() => {
    (ann, bo) = couple_with_history()
    bo.send(repaying(300.00, -382.50))
    id = first_repayment(ann).id
    answers = [Server.repayments.confirm(id), Server.repayments.report_missing(id)]
    simulate(only: [], () => {
      worked = tasks.map_index(2, i => ann.post_call(answers[i]).status() == 200)
      expect worked[0] != worked[1] and march_balance(ann) == if worked[0] { 82.50 } else { 382.50 }
    })
  })
}

test "if a purchase is taken back after it was repaid, the money is owed back" with scenarios {
  play(() => {
    (ann, bo) = couple()
    id = offer(ann, bought("Sofa", 800.00))
    agree_to(bo, id)
    ann.send(repaying(400.00, 400.00))
    expect ann.send(repaying(0.01, 0)) fails e and e.message == "That's more than is owed."
    take_it_back(ann, id)
    expect bo.send(Server.months.unsettled()) == [MonthBalance { month: march, balance: 400.00 }]
  })
}

test "confirming a repayment again doesn't give its receiver longer to remove it" with scenarios {
  play(() => {
    (ann, bo) = couple_with_history()
    ann.send(repaying(300.00, 382.50))
    wait(15m)
    ann.send(Server.repayments.confirm(first_repayment(ann).id))
    expect ann.send(Server.repayments.remove(Seen.of(first_repayment(ann)))) fails e
      and e.kind is :forbidden
    bo.send(Server.repayments.remove(Seen.of(first_repayment(bo))))
    expect march_balance(ann) == 382.50
  })
}

// ## Through the page

test "Ann has 15 minutes to remove a repayment that she mistyped, and none for one of Bo's"
    with scenarios, test_tabs {
  play(() => {
    (ann, bo) = couple()
    agree_to(bo, offer(ann, bought("Sofa", 800.00)))
    ann.send(repaying(400.00, 400.00))
    wait(14m + 59s)
    tab = ann.open_tab("/months/2027-03")
    tab.click("Remove")
    tab.click("Remove it")
    tab.click("Settle up")
    tab.type("Amount", "40")
    tab.click("Record it")
    expect tab.texts(css("#figure")) == ["Bo owes you $360.00"] and tab.is_visible("Remove")

    wait(15m)
    expect ann.send(Server.repayments.remove(Seen.of(first_repayment(ann)))) fails e
      and e.kind is :forbidden
    expect becomes_true(5s, () => not tab.is_visible("Remove"))
    expect bo.open_tab("/months/2027-03").is_visible("Remove")

    bo.send(repaying(10.00, -360.00))
    wait(5s)
    tab.click("It arrived")
    tab.click("I did")
    expect tab.texts(css("#figure")) == ["Bo owes you $350.00"] and not tab.is_visible("Remove")
    bos_own = copy ann.send(Server.months.statement(march)).repayments[1]
    expect ann.send(Server.repayments.remove(Seen.of(bos_own))) fails e and e.kind is :forbidden
  })
}

test "Bo repays part of March, Ann confirms it, and she records the rest"
    with scenarios, test_tabs {
  play(() => {
    (ann, bo) = couple_with_history()
    (anns_tab, bos_tab) = (ann.open_tab("/"), bo.open_tab("/months/2027-03"))
    bos_tab.click("Settle up")
    bos_tab.type("Amount", "382.51")
    bos_tab.click("Record it")
    expect bos_tab.is_visible("That's more than is owed.")
    bos_tab.type("Amount", "300")
    bos_tab.click("Record it")
    expect bos_tab.is_visible("You paid Ann $300.00") and not bos_tab.is_visible("It arrived")
    expect not bos_tab.is_visible("Settle up")
    expect bos_tab.texts(css(".working dd")) == ["$30.00", "$412.50", "$382.50"]

    wait(2s)
    expect anns_tab.texts(css("#my-turn h3")) == ["Bo paid you $300.00", "Unanswered"]
    expect anns_tab.texts(css("nav .badge")) == ["2"]
    anns_tab.click("It arrived")
    anns_tab.click("I did")
    anns_tab.click("Month")
    expect anns_tab.texts(css(".working dt"))
      == ["You paid", "Less your share", "Less what Bo repaid", "Bo owes you"]
    expect not anns_tab.is_visible("Remove")
    anns_tab.click("Settle up")
    expect anns_tab.value("Amount") == "82.50"
    anns_tab.set_network(:lost_reply(1))
    anns_tab.click("Record it")

    wait(45s)
    expect bos_tab.texts(css("#figure")) == ["You're even"]
    expect bos_tab.texts(css(".working dd")) == ["$30.00", "$412.50", "$382.50", "$0.00"]
  })
}

test "a repayment that didn't arrive stays listed, and counts for nothing, until Ann removes it"
    with scenarios, test_tabs {
  play(() => {
    (ann, bo) = couple()
    agree_to(ann, offer(bo, bought("Sofa", 800.00)))
    ann.send(repaying(400.00, -400.00))
    expect bo.send(repaying(400.00, 400.00)) fails e and e.message.contains("already waiting")
    earlier = first_repayment(bo)
    (anns_tab, bos_tab) = (ann.open_tab("/months/2027-03"), bo.open_tab("/"))
    expect bos_tab.texts(css(".repayment button")) == ["It arrived", "It didn't arrive"]
    bos_tab.click("It didn't arrive")
    bos_tab.click("Cancel")
    expect first_repayment(bo) == earlier
    bos_tab.click("It didn't arrive")
    bos_tab.click("It didn't")
    expect bos_tab.count(css(".repayment, nav .badge")) == 0

    kill()
    start([])
    wait(5s)
    (told, first_screen) =
      ("Bo said that it didn't arrive, so it doesn't count.", ann.open_tab("/"))
    expect first_screen.texts(css("#my-turn .repayment :is(h3, p)"))
      == ["You paid Bo $400.00", told]
    expect first_screen.texts(css("nav .badge")) == ["1"]
      and not first_screen.is_visible("Waiting for Bo")
    expect anns_tab.is_visible(told) and anns_tab.texts(css("#figure")) == ["You owe Bo $400.00"]
    bos_tab.click("Month")
    expect bos_tab.is_visible("Didn't arrive") and bos_tab.count(css(".repayment button")) == 0
    expect bos_tab.is_visible("Settle up")
    expect bo.send(Server.repayments.confirm(earlier.id)) fails e and e.kind is :invalid
    for seen in [earlier, first_repayment(bo)] {
      expect bo.send(Server.repayments.remove(Seen.of(seen))) fails _
    }

    anns_tab.click("Settle up")
    anns_tab.click("Record it")
    wait(2s)
    bos_tab.click("It arrived")
    bos_tab.click("I did")
    wait(2s)
    for tab in [copy anns_tab, copy bos_tab] {
      expect tab.is_visible("You're even") and tab.count(css(".repayment")) == 2
    }

    anns_tab.click(css(".repayment:has(.danger) button"))
    anns_tab.click("Remove it")
    wait(2s)
    for tab in [anns_tab, bos_tab] {
      expect tab.is_visible("You're even") and not tab.is_visible("Didn't arrive")
      expect tab.count(css(".repayment")) == 1
    }

    expect first_screen.count(css(".repayment")) == 0
  })
}

// ## Whose turn it is

// What a first screen has under "Your turn", under "Waiting for" and in its badge.
fn turns(tab: BrowserTab) -> List<Text> {
  ["#my-turn .repayment h3", "#their-turn .repayment h3", "nav .badge"].map(
    part => tab.texts(css(part)).join(", ")
  )
}

test "a repayment is its receiver's turn, and then its sender's if it didn't arrive"
    with scenarios, test_tabs {
  play(() => {
    (ann, bo) = couple()
    agree_to(ann, offer(bo, bought("Gas", 60.00, on: "2027-02-08")))
    agree_to(ann, offer(bo, bought("Sofa", 800.00)))
    anns_tab = ann.open_tab("/")
    for month in ["2027-02", "2027-03"] {
      anns_tab.visit("/months/{month}")
      anns_tab.click("Settle up")
      anns_tab.click("Record it")
    }

    anns_tab.visit("/")
    bos_tab = bo.open_tab("/")
    expect turns(anns_tab) == ["", "You paid Bo $30.00, You paid Bo $400.00", ""]
    expect anns_tab.is_visible("Waiting for Bo")
    expect turns(bos_tab) == ["Ann paid you $30.00, Ann paid you $400.00", "", "2"]

    bos_tab.click(css("#my-turn .repayment:first-of-type button", text: "It didn't arrive"))
    bos_tab.click("It didn't")
    wait(2s)
    expect turns(anns_tab) == ["You paid Bo $30.00", "You paid Bo $400.00", "1"]
    expect turns(bos_tab) == ["Ann paid you $400.00", "", "1"]
  })
}

test "a repayment that didn't arrive comes before an older one that's waiting"
    with scenarios, test_tabs {
  play(() => {
    (ann, bo) = couple_with_history()
    ann.send(
      Server.repayments.record(Seen.of(MonthBalance { month: february, balance: -30.00 }), 30.00)
    )
    wait(1m)
    bo.send(repaying(300.00, -382.50))
    ann.send(Server.repayments.report_missing(first_repayment(ann).id))
    expect turns(bo.open_tab("/")) == ["You paid Ann $300.00, Ann paid you $30.00", "", "2"]
  })
}

test "a repayment that didn't arrive stays so, when its receiver records it and removes that"
    with scenarios, test_tabs {
  play(() => {
    (ann, bo) = couple()
    agree_to(ann, offer(bo, bought("Sofa", 800.00)))
    ann.send(repaying(400.00, -400.00))
    (anns_tab, bos_tab) = (ann.open_tab("/months/2027-03"), bo.open_tab("/months/2027-03"))
    for label in ["It didn't arrive", "It didn't", "Settle up", "Record it"] {
      bos_tab.click(label)
    }

    wait(2s)
    (missing, received) =
      ("For March 2027 · Mar 1, 2027 · Didn't arrive", "For March 2027 · Mar 1, 2027 · Received")
    parts = css("#figure, .repayment small")
    for tab in [copy anns_tab, copy bos_tab] {
      expect tab.texts(parts) == ["You're even", missing, received]
    }

    wait(14m)
    bos_tab.click("Remove")
    bos_tab.click("Remove it")
    wait(2s)
    expect anns_tab.texts(parts) == ["You owe Bo $400.00", missing]
    anns_tab.visit("/")
    expect turns(anns_tab) == ["You paid Bo $400.00", "", "1"]
  })
}
