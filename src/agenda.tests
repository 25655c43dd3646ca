import test_tabs { css }
import server/scenarios { kill, start, wait }
import ./main { play }
import ./negotiation { agree_to, offer }
import ./pairing { couple }
import ./purchases { add_by_form, bought }

test "a purchase reaches the partner's browser only once it's put forward"
    with scenarios, test_tabs {
  play(() => {
    (anns_account, bos_account) = couple()
    (ann, bo) = (anns_account.open_tab("/private"), bos_account.open_tab("/"))
    add_by_form(ann, "Teapot", "30")
    wait(5s)
    expect bo.has_text(css("#my-turn"), "Nothing needs your answer.")
    expect not bo.received_text().contains("Teapot")

    ann.click("Put forward Teapot")
    ann.set_network(each(:ok, :lost_request(1), :lost_reply(1)))
    ann.click("Send to Bo")
    wait(45s)
    expect bo.texts(css("#my-turn h3")) == ["Teapot"]
    expect ann.has_text(css(".empty"), "You have no private purchases.")
  })
}

test "the first screen sorts purchases by whose turn it is, after a restart too"
    with scenarios, test_tabs {
  play(() => {
    (ann, bo) = couple()
    _ = offer(bo, bought("Lamp", 30.00), :percent(20))
    _ = offer(bo, bought("Rug", 90.00))
    _ = offer(ann, bought("Sofa", 800.00))
    agree_to(bo, offer(ann, bought("Milk", 2.00), :percent(75)))
    kill()
    start([])

    tab = ann.open_tab("/")
    expect tab.texts(css("#my-turn h3")) == ["Lamp", "Rug"]
      and tab.texts(css("nav .badge")) == ["2"]
    expect tab.texts(css("#their-turn h3")) == ["Sofa"]
    tab.click("Accept Lamp")
    expect tab.texts(css("aside li a")) == ["Lamp", "Milk"]
    expect tab.texts(css("aside li small"))
      == ["Your share: $24.00 of $30.00", "Your share: $1.50 of $2.00"]
  })
}

test "only the six latest agreements are listed" with scenarios, test_tabs {
  play(() => {
    (ann, bo) = couple()
    for number in 1..=7 { agree_to(bo, offer(ann, bought("{number}", 2.00))) }
    expect bo.open_tab("/").texts(css("aside li a")) == ["7", "6", "5", "4", "3", "2"]
  })
}
