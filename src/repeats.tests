import test_tabs { BrowserTab, css }
import server/scenarios { becomes_true, wait }
import ../share/purchase { Purchase }
import ./imports { gas, gas_mark, gas_statement, open_preview }
import ./main { play }
import ./negotiation { agree_to, latest, offer }
import ./pairing { couple }
import ./purchases { add_by_form, bought }
import ./several { add_all, private_titles, waiting_for }
import ./standing_rules { couple_with_sixty_forty }

const heating = Purchase { ..gas, title: "Heating" }

fn marks_in_list(tab: BrowserTab) -> List<Text> { tab.texts(css("td .repeat")) }

test "nothing is marked by one's own purchase, a partner's secret, a record or another household's"
    with scenarios {
  play(() => {
    (ann, bo) = couple()
    _ = offer(ann, gas)
    _ = add_all(bo, [gas])
    taken_back = offer(bo, gas)
    agree_to(ann, taken_back)
    bo.send(Server.negotiation.take_back(latest(bo, taken_back)))
    for stranger in [couple("Cy", "Di").1, couple("Ed", "Flo").0] { _ = offer(stranger, gas) }
    _ = add_all(ann, [heating, heating])
    expect ann.send(Server.repeats.marks()).is_empty()
    expect bo.send(Server.repeats.marks()).values() == ["Gas", "Gas"]
  })
}

test "a mark comes and goes with the partner's purchase, without a reload"
    with scenarios, test_tabs {
  play(() => {
    (ann, bo) = couple()
    _ = add_all(ann, [heating, bought("Water", 60.00), Purchase { ..gas, price: 60.01 }])
    tab = ann.open_tab("/private")
    wait(2s)
    before = tab.received_text()
    _ = add_all(bo, [gas])
    wait(2s)
    expect marks_in_list(tab).is_empty() and tab.received_text() == before

    id = offer(bo, gas)
    expect becomes_true(2s, () => marks_in_list(tab) == [gas_mark])
    expect tab.has_text(css("td:has(.repeat)"), "Heating")
    bo.send(Server.negotiation.take_back(latest(bo, id)))
    expect becomes_true(2s, () => marks_in_list(tab).is_empty())
  })
}

test "an imported repeat is marked, and the mark follows its date" with scenarios, test_tabs {
  play(() => {
    (ann, bo) = couple()
    agree_to(ann, offer(bo, gas))
    tab = open_preview(ann, gas_statement)
    for line in [2, 3, 4] { tab.click("Import line {line}") }
    tab.click("Add privately")
    expect tab.is_visible("1 purchase, $60.00") and marks_in_list(tab) == [gas_mark]
    for (day, count) in [("2027-02-09", 0), ("2027-02-08", 1)] {
      tab.click("More for BRITISH GAS DD")
      tab.click("Edit")
      tab.type(css("dialog [type=date]"), day)
      tab.click("Save")
      expect marks_in_list(tab).size == count
    }
  })
}

// ## The filter

const filter = "Only possible repeats"

test "the filter finds just the repeats, which can be deleted together" with scenarios, test_tabs {
  play(() => {
    (ann, bo) = couple_with_sixty_forty()
    _ = offer(bo, bought("Cafe", 3.50, :eating_out, on: "2027-02-04"))
    tab = ann.open_tab("/private")
    for (title, price) in [("Coffee", "3.50"), ("Bus", "2"), ("Coffee", "3.50"), ("Bus", "2")] {
      tab.type("When?", "2027-02-04")
      add_by_form(tab, title, price)
    }

    mark = "Possible repeat: Bo put forward “Cafe”, with the same date and price."
    expect marks_in_list(tab) == [mark, mark]
    expect tab.texts(css("td:has(.repeat) .titled")) == ["Coffee", "Coffee"]
    tab.click("Tick all 4")
    tab.click(filter)
    expect tab.is_visible("2 purchases, $7.00") and not tab.screen().contains("ticked")
    tab.click("Tick all 2")
    tab.click("Delete together")
    tab.click("Delete 2 purchases")
    expect tab.is_visible("0 purchases, $0.00")
    tab.click(filter)
    expect tab.is_visible("2 purchases, $4.00") and private_titles(ann) == ["Bus", "Bus"]
    expect waiting_for(ann).map(it => it.title) == ["Cafe"]
  })
}

test "a ticked purchase that leaves the filter isn't deleted with the rest"
    with scenarios, test_tabs {
  play(() => {
    (ann, bo) = couple()
    (id, _) = (offer(bo, gas), offer(bo, bought("Cafe", 3.50)))
    _ = add_all(ann, [heating, bought("Coffee", 3.50)])
    tab = ann.open_tab("/private")
    tab.click(filter)
    tab.click("Tick all 2")
    bo.send(Server.negotiation.take_back(latest(bo, id)))
    wait(2s)
    expect tab.is_visible("1 ticked")
    tab.click("Delete together")
    tab.click("Delete 1 purchase")
    expect private_titles(ann) == ["Heating"]
  })
}
