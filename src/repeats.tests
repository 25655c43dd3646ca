import test_tabs { BrowserTab, css }
import server/scenarios { TestClient, becomes_true, wait }
import ../share/purchase { Purchase }
import ../share/split { Percent }
import ./agenda { waiting_for }
import ./imports { choose_file, open_preview, statuses }
import ./main { play }
import ./months { february_balance }
import ./negotiation { agree_to, latest, offer, take_it_back }
import ./pairing { couple }
import ./purchases { add_all, add_by_form, bought, private_titles }
import ./standing_rules { even_couple_with_sixty_forty }

const gas_file = """
  Date,Details,Amount
  08/02/2027,BRITISH GAS DD,-60.00
  09/02/2027,BRITISH GAS DD,-60.00
  08/02/2027,Gas,-60.01
  """

const gas = bought("Gas", 60.00, :bills, on: "2027-02-08")
const heating = Purchase { ..gas, title: "Heating" }
const gas_mark = "Possible repeat: Bo put forward “Gas”, with the same date and price."

fn marks_in_list(tab: BrowserTab) -> List<Text> { tab.texts(css("td .repeat")) }
fn marks_in_dialog(tab: BrowserTab) -> List<Text> { tab.texts(css("dialog .repeat")) }

test "nothing is marked by one's own purchase, a partner's secret, a record or another household's"
    with scenarios {
  play(() => {
    (ann, bo) = couple()
    _ = offer(ann, gas)
    _ = add_all(bo, [gas])
    taken_back = offer(bo, gas)
    agree_to(ann, taken_back)
    take_it_back(bo, taken_back)
    for stranger in [couple("Cy", "Di").1, couple("Ed", "Flo").0] { _ = offer(stranger, gas) }
    _ = add_all(ann, [heating, heating])
    expect ann.send(Server.repeats.marks()).is_empty()
    expect bo.send(Server.repeats.marks()).values() == ["Gas", "Gas"]
  })
}

test "a mark comes and goes with the partner's purchase, without a reload"
    with scenarios, test_tabs {
  play(() => {
    (ann, bo) = couple()
    _ = add_all(ann, [heating, bought("Water", 60.00), Purchase { ..gas, price: 60.01 }])
    tab = ann.open_tab("/private")
    wait(2s)
    before = tab.received_text()
    _ = add_all(bo, [gas])
    wait(2s)
    expect marks_in_list(tab).is_empty() and tab.received_text() == before

    id = offer(bo, gas)
    expect becomes_true(2s, () => marks_in_list(tab) == [gas_mark])
    expect tab.has_text(css("td:has(.repeat)"), "Heating")
    take_it_back(bo, id)
    expect becomes_true(2s, () => marks_in_list(tab).is_empty())
  })
}

// ## Importing

test "a row that a partner has put forward starts unticked and names theirs, agreed or not"
    with scenarios, test_tabs {
  play(() => {
    (ann, bo) = even_couple_with_sixty_forty()
    match each("accepted", "waiting", "countered", "settled by the rule") {
      "accepted" => agree_to(ann, offer(bo, gas))
      "waiting" => _ = offer(bo, gas)
      "countered" =>
        ann.send(Server.negotiation.counter(latest(ann, offer(bo, gas)), :percent(40), ""))
      else => {
        _ = offer(bo, Purchase { ..gas, category: :groceries }, :percent(40))
        expect february_balance(ann) == -36.00
      }
    }

    tab = open_preview(ann, gas_file)
    expect statuses(tab) == ["New Line 2. {gas_mark}", "New Line 3.", "New Line 4."]
    expect [2, 3, 4].map(line => tab.is_checked("Import line {line}")) == [false, true, true]
    expect [2, 3, 4].all(line => tab.value("Category of line {line}") == "other")
    tab.click("Add privately")
    expect tab.is_visible("2 purchases, $120.01") and not tab.screen().contains("Possible repeat:")

    choose_file(tab, gas_file)
    expect statuses(tab)
      == ["New Line 2. {gas_mark}", "Already imported Line 3.", "Already imported Line 4."]
    expect not tab.is_checked("Import line 2")
  })
}

test "a row that both partners have names one's own purchase" with scenarios, test_tabs {
  play(() => {
    (ann, bo) = couple()
    _ = offer(bo, gas)
    is_private = each(true, false)
    if is_private { _ = add_all(ann, [heating]) } else { _ = offer(ann, heating) }
    tab = open_preview(ann, gas_file)
    expect statuses(tab)[0]
      == "New Line 2. You already have a purchase of $60.00 on that day: Heating."
    expect not tab.is_checked("Import line 2")
    tab.click("Cancel")
    expect tab.is_visible(gas_mark) == is_private
  })
}

test "an imported repeat is marked while its date matches, and can still be put forward"
    with scenarios, test_tabs {
  play(() => {
    (ann, bo) = couple()
    agree_to(ann, offer(bo, gas))
    tab = open_preview(ann, gas_file)
    for line in [2, 3, 4] { tab.click("Import line {line}") }
    tab.click("Add privately")
    expect tab.is_visible("1 purchase, $60.00") and marks_in_list(tab) == [gas_mark]
    for (day, count) in [("2027-02-09", 0), ("2027-02-08", 1)] {
      tab.click("More for BRITISH GAS DD")
      tab.click("Edit")
      tab.type(css("dialog [type=date]"), day)
      tab.click("Save")
      expect marks_in_list(tab).size == count
    }

    expect february_balance(ann) == -30.00
    tab.click("Put forward BRITISH GAS DD")
    expect marks_in_dialog(tab) == [gas_mark]
    tab.click("Send to Bo")
    agree_to(bo, waiting_for(bo)[0].version.id)
    tab.visit("/months/2027-02")
    expect february_balance(ann) == 0 and tab.is_visible("You're even")
    expect tab.texts(css("td a")).sorted() == ["BRITISH GAS DD", "Gas"]
  })
}

test "an open preview goes by what there was when its rows were shown" with scenarios, test_tabs {
  play(() => {
    (ann, bo) = couple()
    tab = open_preview(ann, "Date,Details,Amount\n01/02/2027,WATER CO,-20.00")
    _ = offer(bo, bought("Water", 20.00, on: "2027-02-01"))
    wait(5s)
    expect tab.is_checked("Import line 2") and statuses(tab) == ["New Line 2."]
    tab.click("Add privately")
    expect marks_in_list(tab)
      == ["Possible repeat: Bo put forward “Water”, with the same date and price."]
  })
}

// ## The filter

const filter = "Only possible repeats"

test "the filter finds just the repeats, which can be deleted together" with scenarios, test_tabs {
  play(() => {
    (ann, bo) = even_couple_with_sixty_forty()
    _ = offer(bo, bought("Cafe", 3.50, :eating_out, on: "2027-02-04"))
    tab = ann.open_tab("/private")
    for (title, price) in [("Coffee", "3.50"), ("Bus", "2"), ("Coffee", "3.50"), ("Bus", "2")] {
      tab.type("When?", "2027-02-04")
      add_by_form(tab, title, price)
    }

    mark = "Possible repeat: Bo put forward “Cafe”, with the same date and price."
    expect marks_in_list(tab) == [mark, mark]
    expect tab.texts(css("td:has(.repeat) .titled")) == ["Coffee", "Coffee"]
    tab.click("Tick all 4")
    tab.click(filter)
    expect tab.is_visible("2 purchases, $7.00") and not tab.screen().contains("ticked")
    tab.click("Tick all 2")
    tab.click("Delete together")
    tab.click("Delete 2 purchases")
    expect tab.is_visible("0 purchases, $0.00")
    tab.click(filter)
    expect tab.is_visible("2 purchases, $4.00") and private_titles(ann) == ["Bus", "Bus"]
    expect waiting_for(ann).map(it => it.title) == ["Cafe"]
  })
}

test "a ticked purchase that leaves the filter isn't deleted with the rest"
    with scenarios, test_tabs {
  play(() => {
    (ann, bo) = couple()
    (id, _) = (offer(bo, gas), offer(bo, bought("Cafe", 3.50)))
    _ = add_all(ann, [heating, bought("Coffee", 3.50)])
    tab = ann.open_tab("/private")
    tab.click(filter)
    tab.click("Tick all 2")
    take_it_back(bo, id)
    wait(2s)
    expect tab.is_visible("1 ticked")
    tab.click("Delete together")
    tab.click("Delete 1 purchase")
    expect private_titles(ann) == ["Heating"]
  })
}

// ## The dialogs

test "the dialog for several marks and counts the repeats, and a rule settles one as usual"
    with scenarios, test_tabs {
  play(() => {
    (ann, bo) = even_couple_with_sixty_forty()
    _ = offer(bo, bought("Supermarket", 84.37, on: "2027-02-03"), :percent(40))
    expect february_balance(ann) == -50.62
    market = bought("Market", 84.37, on: "2027-02-03")
    _ = add_all(ann, [
      market,
      bought("Lamp", 80.00, :home, on: "2027-02-09"),
      Purchase { ..market, title: "Unticked" },
    ])
    tab = ann.open_tab("/private")
    for title in ["Market", "Lamp"] { tab.click("Select {title}") }
    tab.click("Put forward together")
    expect tab.texts(css(".listed :is(h3, .status, .repeat)")) == [
      "Lamp",
      "Waits for Bo",
      "Market",
      "Counts at once, by your rule",
      "Possible repeat: Bo put forward “Supermarket”, with the same date and price.",
    ]
    expect tab.texts(css("dialog form > .warning")) == ["1 is a possible repeat."]
    tab.click("Send to Bo")
    expect february_balance(ann) == -16.88 and waiting_for(bo).map(it => it.title) == ["Lamp"]
  })
}

test "a mark that comes or goes while a dialog is open doesn't stop the send"
    with scenarios, test_tabs {
  play(() => {
    (ann, bo) = couple()
    _ = add_all(ann, [heating])
    earlier = if each(true, false) { some(offer(bo, gas)) } else { none }
    tab = ann.open_tab("/private")
    tab.click("Select Heating")
    tab.click(each("Put forward Heating", "Put forward together"))
    tab.type("Your percentage", "25")
    match earlier {
      some(id) => take_it_back(bo, id)
      none => _ = offer(bo, gas)
    }

    // She sends before the page has heard, or after.
    if each(true, false) {
      expect becomes_true(2s, () => marks_in_dialog(tab).is_empty() == (earlier is not none))
      expect tab.has_text(css("dialog"), "ossible repeat") == (earlier is none)
    }

    tab.click("Send to Bo")
    expect tab.count(css("dialog")) == 0 and private_titles(ann).is_empty()
    expect bo.send(Server.agenda.current()).my_turn.map(it => it.offer?.division.mine) == [45.00]
  })
}

// ## Offers

const direct_debit = Purchase { ..gas, title: "BRITISH GAS DD" }

fn offer_mark(payer: Str, title: Str) -> Text {
  "Possible repeat: {payer} paid for “{title}”, which has the same date and price."
}

fn marks_on_cards(tab: BrowserTab) -> List<Text> { tab.texts(css("article .repeat")) }

test "an offer of a bill that both have put forward is marked, until one is taken back"
    with scenarios, test_tabs {
  play(() => {
    (ann, bo) = couple()
    (_, anns) = (offer(bo, gas), offer(ann, direct_debit))
    (anns_tab, bos_tab) = (ann.open_tab("/"), bo.open_tab("/"))
    expect marks_on_cards(bos_tab) == [offer_mark("You", "Gas")]
    bos_tab.click("Accept BRITISH GAS DD")
    expect bos_tab.has_text(css("dialog"), offer_mark("You", "Gas"))
    bos_tab.click("Agree")
    wait(2s)
    expect february_balance(bo) == -30.00 and marks_on_cards(bos_tab).is_empty()
    expect marks_on_cards(anns_tab) == [offer_mark("You", "BRITISH GAS DD")]

    take_it_back(ann, anns)
    expect becomes_true(2s, () => marks_on_cards(anns_tab).is_empty())
    expect anns_tab.is_visible("Accept Gas")
  })
}

test "a private list and an offer each name their own lookalike, and a counter moves the mark"
    with scenarios, test_tabs {
  play(() => {
    (ann, bo) = couple()
    _ = offer(bo, gas)
    _ = offer(ann, direct_debit)
    _ = add_all(bo, [heating])
    (anns_tab, bos_tab) = (ann.open_tab("/"), bo.open_tab("/private"))
    expect marks_in_list(bos_tab)
      == ["Possible repeat: Ann put forward “BRITISH GAS DD”, with the same date and price."]
    bos_tab.visit("/")
    cards = css("#my-turn article :is(h3, .repeat)")
    expect bos_tab.texts(cards) == ["BRITISH GAS DD", offer_mark("You", "Gas")]

    for label in ["Counter BRITISH GAS DD", "All Ann's", "Send to Ann"] { bos_tab.click(label) }
    wait(2s)
    expect marks_on_cards(bos_tab).is_empty()
    expect anns_tab.texts(cards)
      == ["Gas", offer_mark("You", "BRITISH GAS DD"), "BRITISH GAS DD", offer_mark("Bo", "Gas")]
  })
}

// The ways in which an offer about the gas can come to wait for Bo.
type Asking = put_forward | countered | reopened

fn ask_bo(asking: Asking, ann: TestClient, bo: TestClient) -> Text {
  if asking is :put_forward { return offer(ann, gas) }
  id = offer(bo, gas)
  if asking is :reopened { agree_to(ann, id) }
  ann.send(Server.negotiation.counter(latest(ann, id), :percent(10), ""))
  id
}

// What the partner who didn't pay for the gas has done with a bill like it.
table OtherBill | is_marked: Bool {
  waiting       | true
  agreed        | true
  by_rule       | true
  private       | false
  taken_back    | false
  other_day     | false
  other_price   | false
  same_buyer    | false
}

fn add_other_bill(bill: OtherBill, buyer: TestClient, partner: TestClient, rules_part: Percent) {
  match bill {
    :waiting => _ = offer(buyer, heating)
    :agreed => agree_to(partner, offer(buyer, heating))
    :by_rule => _ = offer(buyer, Purchase { ..heating, category: :groceries }, :percent(rules_part))
    :private => _ = add_all(buyer, [heating])
    :taken_back => {
      id = offer(buyer, heating)
      agree_to(partner, id)
      take_it_back(buyer, id)
    }
    :other_day => _ = offer(buyer, bought("Heating", 60.00, on: "2027-02-09"))
    :other_price => _ = offer(buyer, Purchase { ..heating, price: 60.01 })
    :same_buyer => _ = offer(partner, heating)
  }
}

test "wherever an offer can be accepted, it's marked just if each has put forward its like"
    with scenarios, test_tabs {
  set_time_limit(5m)
  play(() => {
    (ann, bo) = even_couple_with_sixty_forty()
    _ = offer(ann, bought("Lamp", 80.00, :home))
    (asking, bill) = (each(Asking.all), each(OtherBill.all))
    id = ask_bo(asking, ann, bo)
    if asking is :put_forward {
      add_other_bill(bill, bo, ann, 40)
    } else {
      add_other_bill(bill, ann, bo, 60)
    }

    mark = offer_mark(if asking is :put_forward { "You" } else { "Ann" }, "Heating")
    expected: List<Text> = if bill.is_marked { [copy mark] } else { [] }

    tab = bo.open_tab("/shared/{id}")
    for address in ["/shared/{id}", "/"] {
      tab.visit(address)
      expect tab.texts(css("article:has([href$='{id}']) .repeat")) == expected
      tab.click("Accept Gas")
      expect tab.has_text(css("dialog"), mark) == bill.is_marked
      expect tab.has_text(css("dialog"), "repeat") == bill.is_marked
      tab.click("Cancel")
    }

    for title in ["Gas", "Lamp"] { tab.click("Select {title}") }
    tab.click("Accept together")
    expect marks_in_dialog(tab) == expected
    expect tab.is_visible("1 is a possible repeat.") == bill.is_marked

    // It's Ann's own offer, so there's nothing to warn her of.
    expect marks_on_cards(ann.open_tab("/shared/{id}")).is_empty()
  })
}

test "the dialog for several counts the repeats, and still works when a mark goes"
    with scenarios, test_tabs {
  play(() => {
    (ann, bo) = couple()
    cafe = offer(bo, bought("Cafe", 3.50, on: "2027-02-04"))
    _ = add_all(bo, [bought("Bus", 2.00, on: "2027-02-04")])
    _ = offer(ann, bought("Coffee", 3.50, on: "2027-02-04"))
    for _ in 0..2 { _ = offer(ann, bought("Fare", 2.00, on: "2027-02-04")) }
    _ = offer(ann, bought("Coffee", 3.50, on: "2027-02-05"))
    tab = bo.open_tab("/")
    tab.click("Tick all 4")
    tab.click("Accept together")
    expect tab.texts(css("dialog :is(h3, .warning)"))
      == ["1 is a possible repeat.", "Coffee", offer_mark("You", "Cafe"), "Fare", "Fare", "Coffee"]

    // He agrees before the page has heard, or after.
    take_it_back(bo, cafe)
    if each(true, false) {
      expect becomes_true(2s, () => not tab.has_text(css("dialog"), "repeat"))
    }

    tab.click("Agree to all")
    expect february_balance(bo) == -5.50
  })
}

test "the question about one offer keeps up with its mark, which doesn't stop the answer"
    with scenarios, test_tabs {
  play(() => {
    (ann, bo) = couple()
    _ = offer(ann, direct_debit)
    earlier = if each(true, false) { some(offer(bo, gas)) } else { none }
    tab = bo.open_tab("/")
    tab.click("Accept BRITISH GAS DD")
    match earlier {
      some(id) => take_it_back(bo, id)
      none => _ = offer(bo, gas)
    }

    if each(true, false) {
      wait(2s)
      expect tab.has_text(css("dialog"), offer_mark("You", "Gas")) == (earlier is none)
    }

    answer = each("Agree", "Cancel")
    tab.click(answer)
    wait(2s)
    expect tab.count(css("dialog")) == 0
    expect february_balance(bo) == if answer == "Agree" { -30.00 } else { 0 }
  })
}

test "a question that's put again doesn't outlast its offer" with scenarios, test_tabs {
  play(() => {
    (ann, bo) = couple()
    id = offer(ann, direct_debit)
    tab = bo.open_tab(each("/", "/shared/{id}"))
    tab.click("Accept BRITISH GAS DD")
    _ = offer(bo, gas)
    wait(2s)
    if each(true, false) {
      take_it_back(ann, id)
    } else {
      bo.send(Server.negotiation.counter(latest(bo, id), :percent(10), ""))
      if each(true, false) { wait(2s) }
      ann.send(Server.negotiation.counter(latest(ann, id), :percent(0), ""))
    }

    wait(2s)
    if tab.count(css("dialog")) > 0 {
      expect tab.has_text(css("dialog"), "$30.00 of $60.00")
      tab.click("Agree")
    }

    expect tab.count(css("dialog")) == 0 and february_balance(bo) == 0
  })
}
