// These measure the page in Chromium, at a phone's width.
import calls { Seen }
import test_tabs { BrowserTab, css }
import server/scenarios { TestClient }
import ./account { joined }
import ./agenda { waiting_for }
import ./imports { choose_file, february_file, open_preview, usual_choices }
import ./main { play }
import ./months { march_balance }
import ./negotiation { agree_to, latest, offer, take_it_back }
import ./pairing { couple, first_invitation, send_invitation }
import ./purchases { add_all, bought }
import ./repayments { first_repayment, repaying }
import ./standing_rules {
  even_couple_with_halves, even_couple_with_sixty_forty, rules_of, sign_sixty_forty_with_debt,
  sign_sixty_forty_without_debt,
}

const phone_width = 390

// Each is as long as a name can be.
const name_pairs: List<(Text, Text)> = [("Ann", "W".repeat(40)), ("M".repeat(40), "W".repeat(40))]

fn open_phone(person: TestClient) -> BrowserTab {
  tab = person.open_tab("/")
  tab.resize(phone_width, 800)
  tab
}

// Nothing is off the side of the screen, or spills out of what holds it.
fn expect_to_fit(tab: BrowserTab) {
  holders = ["html", "dialog", "form", ".card", ".figure", "button", "li", "td", "dl"]
  expect holders.filter(it => tab.count(css(it)) > 0 and tab.overflows_horizontally(css(it))) == []
  boxes = tab.bounding_boxes(css("h1, h2, h3, p, small, a, button, dt, dd, .share, .status"))
  expect boxes.filter(it => it.x < 0.0 or it.x + it.width > F64(phone_width)) == []
}

// Gives each screen one of everything that has a name in it. Returns an offer that waits for Bo.
fn fill_screens(ann: TestClient, bo: TestClient) -> Text {
  sign_sixty_forty_with_debt(ann, bo)
  for _ in 0..3 {
    agree_to(bo, offer(ann, bought("Lunch", 20.00, :eating_out), :percent(0)))
    agree_to(ann, offer(bo, bought("Vet", 20.00, :pets), :percent(70)))
  }

  bo.send(Server.standing_rules.set_aside(Seen.of(rules_of(bo).to_sign[0])))
  agree_to(bo, offer(ann, bought("House", 1_000_000.00, :housing), :percent(10)))
  agree_to(ann, offer(bo, bought("Gas", 60.00, :bills, on: "2027-02-28")))
  _ = offer(ann, bought("Bread", 5.00), :percent(60))
  take_it_back(ann, offer(ann, bought("Wine", 9.00), :percent(60)))
  bo.send(repaying(1.00, march_balance(bo)))
  ann.send(Server.repayments.report_missing(first_repayment(ann).id))
  for person in [copy ann, copy bo] {
    person.send(repaying(1.00, march_balance(person)))
    _ = person.send(Server.purchases.add(bought("Milk", 2.50)))
  }

  offer(ann, bought("Sofa", 800.00), note: "We both sit on it")
}

test "the longest names fit on every screen and dialog of a household" with scenarios, test_tabs {
  set_time_limit(5m)
  play(() => {
    (anns_name, bos_name) = each(name_pairs)
    (ann, bo) = couple(anns_name, bos_name)
    sofa = "/shared/{fill_screens(ann, bo)}"
    (anns_tab, bos_tab) = (open_phone(ann), open_phone(bo))
    for tab in [copy anns_tab, copy bos_tab] {
      for address in ["/", copy sofa, "/months/2027-03", "/rules", "/private", "/account"] {
        tab.visit(address)
        expect_to_fit(tab)
      }
    }

    for (tab, address, button) in [
      (copy anns_tab, "/", "Take back Sofa"),
      (copy anns_tab, "/", "It arrived"),
      (copy anns_tab, "/", "It didn't arrive"),
      (copy anns_tab, "/", "Sign the rule for Pets"),
      (copy anns_tab, "/months/2027-02", "Settle up"),
      (copy anns_tab, "/private", "Put forward Milk"),
      (bos_tab, "/", "Counter Sofa"),
    ] {
      tab.visit(address)
      tab.click(button)
      expect_to_fit(tab)
    }

    anns_tab.click("Send to {bos_name}")
    expect anns_tab.is_visible("{bos_name} can now see Milk.")
    expect_to_fit(anns_tab)

    // On a wider screen, the month's purchases are a table that has a name in two columns.
    anns_tab.visit("/months/2027-03")
    for width in [900, 1280] {
      anns_tab.resize(width, 800)
      table = anns_tab.bounding_box(css("table"))
      expect table.x + table.width <= F64(width)
    }
  })
}

test "the longest names fit on an invitation" with scenarios, test_tabs {
  set_time_limit(2m)
  play(() => {
    (anns_name, bos_name) = name_pairs[1]
    (ann, bo) = (joined(anns_name), joined(bos_name))
    send_invitation(ann, bos_name)
    tabs = [open_phone(ann), open_phone(bo)]
    for tab in tabs { expect_to_fit(tab) }

    bo.send(Server.pairing.accept(first_invitation(bo)))
    for tab in tabs {
      tab.reload()
      expect tab.has_text(css("main"), " turn")
      expect_to_fit(tab)
    }

    tabs[0].click("Confirm")
    expect_to_fit(tabs[0])
  })
}

test "the rules screen leaves room between its introduction and its first heading"
    with scenarios, test_tabs {
  set_time_limit(2m)
  play(() => {
    tab = open_phone(even_couple_with_halves().0)
    tab.visit("/rules")
    for width in [phone_width, 1280] {
      tab.resize(width, 800)
      introduction = tab.bounding_box(css("hgroup"))
      expect tab.bounding_box(css("h2")).y - (introduction.y + introduction.height) >= 28.0
    }
  })
}

test "the longest descriptions and names fit in the preview, and in each dialog about several"
    with scenarios, test_tabs {
  set_time_limit(5m)
  play(() => {
    (anns_name, bos_name) = name_pairs[1]
    (ann, bo) = couple(anns_name, bos_name)
    (long, price) = ("W".repeat(80), "-1000000")
    sign_sixty_forty_without_debt(ann, bo)
    _ = offer(ann, bought(long, 1_000_000, :home), note: "W".repeat(200))
    _ = add_all(ann, [bought(long, 1_000_000), bought(long, 1_000_000, :home)])
    ann.send(Server.imports.remember(usual_choices))
    tab = open_phone(ann)
    tab.visit("/private")
    rows = ["01/03/2027,{long},{price}", "01/02/2027,{long},{price}", "{long},{long},{long}"]
    choose_file(
      tab,
      "Date,Details,Amount,{long}\n{rows.join("\n")}\n" + "1/1/2027,Tea,-1\n".repeat(200),
    )
    for width in [1280, 900, phone_width] {
      tab.resize(width, 800)
      boxes = tab.bounding_boxes(css("table, td, select, input[type=checkbox]"))
      expect boxes.all(it => it.x >= 0.0 and it.x + it.width <= F64(width))
    }

    expect_to_fit(tab)
    tab.click("Cancel")
    tab.click("Tick all 2")
    expect_to_fit(tab)
    tab.click("Delete together")
    expect_to_fit(tab)
    tab.click("Cancel")
    tab.click("Put forward together")
    expect_to_fit(tab)
    tab.click("Send to {bos_name}")

    bos_tab = open_phone(bo)
    bos_tab.click("Tick all 2")
    expect_to_fit(bos_tab)
    bos_tab.click("Accept together")
    expect_to_fit(bos_tab)
    take_it_back(ann, waiting_for(bo)[0].version.id)
    bos_tab.click("Agree to all")
    expect_to_fit(bos_tab)
  })
}

test "the longest marks fit in the preview, the list and both dialogs" with scenarios, test_tabs {
  set_time_limit(5m)
  play(() => {
    (ann, bo) = couple(name_pairs[1].0, name_pairs[1].1)
    sign_sixty_forty_without_debt(ann, bo)
    long = "W".repeat(80)
    _ = offer(bo, bought(long, 1_000_000))
    ann.send(Server.imports.remember(usual_choices))
    tab = open_phone(ann)
    tab.visit("/private")
    choose_file(tab, "Date,Details,Amount\n" + "01/03/2027,{long},-1000000\n".repeat(8))
    expect tab.count(css("td small", showing: "Possible repeat")) == 8
    expect_to_fit(tab)
    for line in 2..=9 { tab.click("Import line {line}") }
    tab.type("Category of line 2", "groceries")
    tab.click("Add privately")

    expect tab.count(css("td .repeat")) == 8
    for width in [1280, 900, phone_width] {
      tab.resize(width, 800)
      boxes = tab.bounding_boxes(css("table, td, .repeat"))
      expect boxes.all(it => it.x >= 0.0 and it.x + it.width <= F64(width))
    }

    expect_to_fit(tab)
    tab.click(css("tbody tr:first-child .row-actions > .small:first-child"))
    expect tab.count(css("dialog .repeat")) == 1
    expect_to_fit(tab)
    tab.click("Cancel")

    tab.click("Tick all 8")
    tab.click("Put forward together")
    expect tab.count(css("dialog .repeat")) == 8
    expect_to_fit(tab)
    count = tab.bounding_box(css("dialog p", text: "8 are possible repeats."))
    expect count.y >= 0.0 and count.y + count.height <= tab.bounding_box(css(".listed")).y
  })
}

test "the longest marks fit on an offer, and in both dialogs for accepting"
    with scenarios, test_tabs {
  set_time_limit(5m)
  play(() => {
    (ann, bo) = couple(name_pairs[1].0, name_pairs[1].1)
    bill = bought("W".repeat(80), 1_000_000)
    _ = offer(ann, bill)
    for _ in 0..8 {
      ann.send(Server.negotiation.counter(latest(ann, offer(bo, bill)), :percent(10), ""))
    }

    tab = open_phone(bo)
    expect tab.count(css("article .repeat")) == 9
    expect_to_fit(tab)
    tab.click(css(".tickable:last-of-type .primary"))
    expect tab.has_text(css("dialog"), "Possible repeat: {name_pairs[1].0} paid for")
    expect_to_fit(tab)
    tab.click("Cancel")

    tab.click("Tick all 9")
    tab.click("Accept together")
    expect tab.count(css("dialog .repeat")) == 9
    expect_to_fit(tab)
    count = tab.bounding_box(css("dialog p", text: "9 are possible repeats."))
    expect count.y >= 0.0 and count.y + count.height <= tab.bounding_box(css(".listed")).y
    expect tab.bounding_boxes(css("dialog button")).all(it => it.y + it.height <= 800.0)
  })
}

test "the message that follows an import doesn't cover the next dialog" with scenarios, test_tabs {
  set_time_limit(5m)
  play(() => {
    (ann, bo) = even_couple_with_sixty_forty()
    _ = offer(bo, bought("Rent", 1200.00, on: "2027-02-06"))
    tab = open_preview(ann, february_file)
    tab.resize(phone_width, 800)
    tab.click("Import line 6")
    tab.type("Category of line 2", "groceries")
    tab.click("Add privately")
    message = "4 purchases are saved privately."
    expect tab.is_visible(message)

    tab.click("Tick all 4")
    for button in ["Put forward together", "Delete together", "Put forward Rent, February"] {
      tab.click(button)
      expect tab.bounding_boxes(css("dialog button")).all(it => it.y + it.height <= 800.0)
      expect not tab.is_visible(message)
      tab.click("Cancel")
    }

    // It was still due to be showing, so the dialogs weren't clear just because it had gone.
    expect tab.is_visible(message)
    tab.click("Put forward together")
    tab.click("Send to Bo")
    expect tab.is_visible("Bo can now see 4 purchases.")
  })
}
