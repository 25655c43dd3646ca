import calls { ExportCall }
import tasks
import test_tabs { css }
import server/scenarios { TestClient, becomes_true, wait }
import ../share/money { Money }
import ./main { play }
import ./months { couple_with_history, march, march_balance }
import ./negotiation { agree_to, latest, offer }
import ./pairing { couple }
import ./purchases { bought }

// The call to record a repayment for March, from a screen that shows `balance`.
pub fn repaying(amount: Sum, balance: Money) -> ExportCall<()> {
  Server.repayments.record(Seen.of(MonthBalance { month: march, balance }), amount)
}

pub fn first_repayment(person: TestClient) -> ShownRepayment {
  person.send(Server.months.statement(march)).repayments[0]
}

test "a repayment counts once its receiver confirms it, who then can't remove it" with scenarios {
  play(() => {
    (ann, bo) = couple_with_history()
    bo.send(repaying(300.00, -382.50))
    unconfirmed = first_repayment(bo)
    expect bo.send(Server.repayments.confirm(unconfirmed.id)) fails e and e.kind is :forbidden
    expect march_balance(ann) == 382.50
    ann.send(Server.repayments.confirm(unconfirmed.id))
    expect bo.send(Server.months.unsettled()).map(it => it.balance) == [-82.50, 30.00]

    expect ann.send(Server.repayments.remove(Seen.of(first_repayment(ann)))) fails e
      and e.kind is :forbidden
    expect bo.send(Server.repayments.remove(Seen.of(unconfirmed))) fails e
      and e.code == "changed_elsewhere"
    bo.send(Server.repayments.remove(Seen.of(first_repayment(bo))))
    expect march_balance(ann) == 382.50
  })
}

test "its receiver can't remove a repayment that's waiting" with scenarios {
  play(() => {
    (ann, bo) = couple()
    agree_to(ann, offer(bo, bought("Sofa", 800.00)))
    ann.send(repaying(400.00, -400.00))
    expect bo.send(Server.repayments.remove(Seen.of(first_repayment(bo)))) fails e
      and e.kind is :forbidden
    expect first_repayment(ann).amount == 400.00
  })
}

test "a repayment that both partners record at once is saved once" with scenarios {
  play(() => {
    (ann, bo) = couple_with_history()
    both = [(copy ann, repaying(100.00, 382.50)), (bo, repaying(100.00, -382.50))]
    simulate(only: [], () => {
      _ = tasks.map_index(2, i => both[i].0.post_call(both[i].1))
      expect ann.send(Server.months.statement(march)).repayments.size == 1
    })
  })
}

test "if a purchase is taken back after it was repaid, the money is owed back" with scenarios {
  play(() => {
    (ann, bo) = couple()
    id = offer(ann, bought("Sofa", 800.00))
    agree_to(bo, id)
    ann.send(repaying(400.00, 400.00))
    expect ann.send(repaying(0.01, 0)) fails e and e.message == "That's more than is owed."
    ann.send(Server.negotiation.take_back(latest(ann, id)))
    expect bo.send(Server.months.unsettled()) == [MonthBalance { month: march, balance: 400.00 }]
  })
}

test "confirming a repayment again doesn't give its receiver longer to remove it" with scenarios {
  play(() => {
    (ann, bo) = couple_with_history()
    ann.send(repaying(300.00, 382.50))
    wait(15m)
    ann.send(Server.repayments.confirm(first_repayment(ann).id))
    expect ann.send(Server.repayments.remove(Seen.of(first_repayment(ann)))) fails e
      and e.kind is :forbidden
    bo.send(Server.repayments.remove(Seen.of(first_repayment(bo))))
    expect march_balance(ann) == 382.50
  })
}

// ## Through the page

test "Ann has 15 minutes to remove a repayment that she mistyped, and none for one of Bo's"
    with scenarios, test_tabs {
  play(() => {
    (ann, bo) = couple()
    agree_to(bo, offer(ann, bought("Sofa", 800.00)))
    ann.send(repaying(400.00, 400.00))
    wait(14m + 59s)
    tab = ann.open_tab("/months/2027-03")
    tab.click("Remove")
    tab.click("Remove it")
    tab.click("Settle up")
    tab.type("Amount", "40")
    tab.click("Record it")
    expect tab.texts(css("#figure")) == ["Bo owes you $360.00"] and tab.is_visible("Remove")

    wait(15m)
    expect ann.send(Server.repayments.remove(Seen.of(first_repayment(ann)))) fails e
      and e.kind is :forbidden
    expect becomes_true(5s, () => not tab.is_visible("Remove"))
    expect bo.open_tab("/months/2027-03").is_visible("Remove")

    bo.send(repaying(10.00, -360.00))
    wait(5s)
    tab.click("It arrived")
    tab.click("I did")
    expect tab.texts(css("#figure")) == ["Bo owes you $350.00"] and not tab.is_visible("Remove")
    bos_own = copy ann.send(Server.months.statement(march)).repayments[1]
    expect ann.send(Server.repayments.remove(Seen.of(bos_own))) fails e and e.kind is :forbidden
  })
}

test "Bo repays part of March, Ann confirms it, and she records the rest"
    with scenarios, test_tabs {
  play(() => {
    (anns_account, bos_account) = couple_with_history()
    (ann, bo) = (anns_account.open_tab("/"), bos_account.open_tab("/months/2027-03"))
    bo.click("Settle up")
    bo.type("Amount", "382.51")
    bo.click("Record it")
    expect bo.is_visible("That's more than is owed.")
    bo.type("Amount", "300")
    bo.click("Record it")
    expect bo.is_visible("You paid Ann $300.00") and not bo.is_visible("It arrived")
    expect not bo.is_visible("Settle up")
    expect bo.texts(css(".working dd")) == ["$30.00", "$412.50", "$382.50"]

    wait(2s)
    expect ann.texts(css("#my-turn h3")) == ["Bo paid you $300.00", "Unanswered"]
    expect ann.texts(css("nav .badge")) == ["2"]
    ann.click("It arrived")
    ann.click("I did")
    ann.click("Month")
    expect ann.texts(css(".working dt"))
      == ["You paid", "Less your share", "Less what Bo repaid", "Bo owes you"]
    expect not ann.is_visible("Remove")
    ann.click("Settle up")
    expect ann.value("Amount") == "82.50"
    ann.set_network(:lost_reply(1))
    ann.click("Record it")

    wait(45s)
    expect bo.texts(css("#figure")) == ["You're even"]
    expect bo.texts(css(".working dd")) == ["$30.00", "$412.50", "$382.50", "$0.00"]
  })
}

test "a repayment that never came is removed" with scenarios, test_tabs {
  play(() => {
    (ann, bo) = couple_with_history()
    bo.send(repaying(300.00, -382.50))
    expect ann.send(repaying(300.00, 382.50)) fails e and e.message.contains("already waiting")
    tab = ann.open_tab("/months/2027-03")
    tab.click("Remove")
    tab.click("Remove it")
    expect tab.is_visible("Settle up") and tab.texts(css("#figure")) == ["Bo owes you $382.50"]
  })
}
