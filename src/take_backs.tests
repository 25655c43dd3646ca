import calls { Edit, Seen }
import tasks
import test_tabs { css }
import server/scenarios { TestClient, wait }
import ./account { signed_in }
import ./main { play }
import ./months { march, march_balance }
import ./negotiation { agree_to, latest, offer, take_it_back, taking_back }
import ./pairing { couple }
import ./purchases { bought }
import ./repayments { repaying }
import ./standing_rules { even_couple_with_halves }

// Each has the person's own share, and then their partner's.
pub fn march_records(person: TestClient) -> List<Text> {
  person.send(Server.take_backs.list(march)).map(it => "{it.mine} and {it.theirs}")
}

test "a record is left just if the purchase counted, and has the shares that did" with scenarios {
  play(() => {
    (ann, bo) = even_couple_with_halves()
    (stage, is_countered) = (each("offered", "accepted", "by rule", "bound"), each(false, true))
    anns_percent = if stage is "offered" | "accepted" { 75 } else { 50 }
    id = offer(ann, bought("Market", 10.01), :percent(anns_percent))
    if stage == "accepted" { agree_to(bo, id) }
    if stage == "bound" { wait(168h) }
    if is_countered {
      bo.send(Server.negotiation.counter(latest(bo, id), :percent(0), ""))
    }

    take_it_back(ann, id)

    expect (march_records(ann) + march_records(bo)).join(", ") == match (stage, is_countered) {
      ("offered", _) | ("by rule", true) => ""
      ("accepted", _) => "7.51 and 2.50, 2.50 and 7.51"
      else => "5.01 and 5.00, 5.00 and 5.01"
    }

    expect march_balance(bo) == 0 and bo.send(Server.months.unsettled()).is_empty()
    expect latest(bo, id) fails e and e.kind is :not_found
  })
}

test "if one questions as the other takes back, there's a record just if it was taken back"
    with scenarios {
  play(() => {
    (ann, bo) = even_couple_with_halves()
    seen = latest(bo, offer(ann, bought("Television", 800.00)))
    moves = [
      (copy ann, Server.negotiation.take_back(seen)),
      (bo, Server.negotiation.counter(seen, :percent(0), "")),
    ]

    simulate(only: [], () => {
      worked = tasks.map_index(2, i => moves[i].0.post_call(moves[i].1).status() == 200)
      expect worked[0] != worked[1]
      expect march_records(ann).size == if worked[0] { 1 } else { 0 }
    })
  })
}

test "a record isn't lost or doubled by a crash" with scenarios {
  play(() => {
    (ann, bo) = even_couple_with_halves()
    call = taking_back(ann, offer(ann, bought("Television", 800.00)))
    retrying = ann.with_header("idempotency-key", "television")
    _ = simulate(() => retrying.post_call(call))
    retrying.send(call)
    expect march_records(bo) == ["400.00 and 400.00"]
  })
}

// ## Through the page

test "a repaid month shows both partners what was taken back, whatever then becomes of it"
    with scenarios, test_tabs {
  play(() => {
    var (ann, bo) = couple()
    id = offer(ann, bought("Lamp", 80.00, :home))
    agree_to(bo, id)
    ann.send(repaying(40.00, 40.00))
    wait(24h * 32)
    (ann, bo) = (signed_in("Ann"), signed_in("Bo"))
    take_it_back(ann, id)

    (anns_tab, bos_tab) = (ann.open_tab("/months/2027-03"), bo.open_tab("/months/2027-03"))
    parts = css("#figure, #taken-back article :is(h3, small, .price, p)")
    expect anns_tab.texts(parts) == [
      "You owe Bo $40.00",
      "Lamp",
      "You paid · Mar 1, 2027 · Home goods",
      "$80.00",
      "You took it back on Apr 2, 2027, 9:00 AM. Your share was $40.00, and Bo's was $40.00.",
    ]
    expect bos_tab.texts(parts) == [
      "Ann owes you $40.00",
      "Lamp",
      "Ann paid · Mar 1, 2027 · Home goods",
      "$80.00",
      "Ann took it back on Apr 2, 2027, 9:00 AM. Your share was $40.00, and Ann's was $40.00.",
    ]
    expect bos_tab.texts(css(".working dd")) == ["$0.00", "$0.00", "$40.00", "$40.00"]

    wait(5s)
    before = bos_tab.screen()
    lamp = copy ann.send(Server.purchases.list())[0]
    _ = ann.send(Server.purchases.update(lamp.id, Edit.of(lamp.purchase, bought("Gift", 95.00))))
    wait(5s)
    expect bos_tab.screen() == before
    ann.send(Server.purchases.delete(Seen.of(ann.send(Server.purchases.list())[0])))
    wait(5s)
    expect bos_tab.screen() == before and not bos_tab.received_text().contains("Gift")

    bos_tab.click("Next month")
    expect not bos_tab.is_visible("Taken back")
  })
}

test "the buyer is told just when a record will stay, and the latest is listed first"
    with scenarios, test_tabs {
  play(() => {
    (ann, bo) = even_couple_with_halves()
    sofa = offer(ann, bought("Sofa", 800.00), :percent(60))
    agree_to(bo, sofa)
    (milk, rug) = (offer(ann, bought("Milk", 2.00)), offer(ann, bought("Rug", 90.00, :home)))
    tab = ann.open_tab("/")
    for id in [copy milk, copy rug, sofa] {
      tab.visit("/shared/{id}")
      tab.click(css("button", text: "Take back"))
      expect tab.has_text(css("dialog"), "A record of it will stay on the page for March 2027")
        == (id != rug)
      tab.click("Make it private")
      wait(1m)
    }

    expect bo.open_tab("/months/2027-03").texts(css("#taken-back article p")) == [
      "Ann took it back on Mar 1, 2027, 9:02 AM. Your share was $320.00, and Ann's was $480.00.",
      "Ann took it back on Mar 1, 2027, 9:00 AM. Your share was $1.00, and Ann's was $1.00.",
    ]
  })
}

test "a purchase that's accepted while its buyer is being asked isn't taken back unwarned"
    with scenarios, test_tabs {
  play(() => {
    (ann, bo) = couple()
    id = offer(ann, bought("Ring", 900.00))
    tab = ann.open_tab("/shared/{id}")
    tab.click("Take back Ring")
    agree_to(bo, id)
    wait(each(0s, 5s))
    tab.click("Make it private")
    expect march_records(bo).is_empty() and march_balance(ann) == 450.00
  })
}
