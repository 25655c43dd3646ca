import test_tabs { css }
import server/scenarios { TestClient }
import ./main { play }
import ./negotiation { agree_to, latest, offer, take_it_back }
import ./pairing { couple }
import ./purchases { bought }

pub const february = YearMonth { year: 2027, month: 2 }
pub const march = YearMonth { year: 2027, month: 3 }

// For March, Bo owes 400.00 for rent and 5.00 for the market, and Ann owes 22.50 for cheese, which
// leaves Bo owing 382.50. For February, Ann owes 30.00.
pub fn couple_with_history() -> (TestClient, TestClient) {
  (ann, bo) = couple()
  agree_to(bo, offer(ann, bought("Market", 10.01)))
  agree_to(ann, offer(bo, bought("Cheese", 30.00), :percent(25)))
  agree_to(bo, offer(ann, bought("Rent", 1000.00, :housing), :percent(60)))
  agree_to(ann, offer(bo, bought("Gas", 60.00, :bills, on: "2027-02-28")))
  _ = offer(bo, bought("Unanswered", 77.00))
  _ = ann.send(Server.purchases.add(bought("Secret", 55.00)))
  (ann, bo)
}

pub fn february_balance(person: TestClient) -> Money {
  person.send(Server.months.statement(february)).balance
}

pub fn march_balance(person: TestClient) -> Money {
  person.send(Server.months.statement(march)).balance
}

test "the figure follows an agreement, and not a request to change it" with scenarios {
  play(() => {
    (ann, bo) = couple()
    id = offer(ann, bought("Sofa", 800.00))
    expect march_balance(ann) == 0
    agree_to(bo, id)
    bo.send(Server.negotiation.counter(latest(bo, id), :percent(25), ""))
    expect (march_balance(ann), march_balance(bo)) == (400.00, -400.00)
    agree_to(ann, id)
    expect (march_balance(ann), march_balance(bo)) == (200.00, -200.00)
    take_it_back(ann, id)
    expect march_balance(bo) == 0
  })
}

test "a purchase counts in the month of its date, and a month that's even isn't listed"
    with scenarios {
  play(() => {
    (ann, bo) = couple_with_history()
    agree_to(bo, offer(ann, bought("Old bill", 8.00, on: "2026-03-31")))
    agree_to(bo, offer(ann, bought("Hat", 8.00, on: "2027-01-01"), :percent(100)))
    expect bo.send(Server.months.unsettled()).map(it => "{it.month}: {it.balance}")
      == ["2027-03: -382.50", "2027-02: 30.00", "2026-03: -4.00"]
  })
}

// ## Through the page

test "both partners see one figure, and how it adds up" with scenarios, test_tabs {
  play(() => {
    (ann, bo) = couple_with_history()
    (anns_tab, bos_tab) = (ann.open_tab("/"), bo.open_tab("/months/2027-03"))
    expect anns_tab.texts(css(".month-link > *"))
      == ["March 2027", "Bo owes you $382.50", "February 2027", "You owe Bo $30.00"]
    anns_tab.click("Month")
    expect anns_tab.texts(css("#figure")) == ["Bo owes you $382.50"]
    expect bos_tab.texts(css("#figure")) == ["You owe Ann $382.50"]
    expect anns_tab.texts(css(".working dd")) == ["$1,010.01", "$627.51", "$382.50"]
    expect bos_tab.texts(css(".working dd")) == ["$30.00", "$412.50", "$382.50"]
    expect bos_tab.is_visible("1 open offer isn't counted")
    expect bos_tab.texts(css(".month-link > *")) == ["February 2027", "Ann owes you $30.00"]

    anns_tab.click("Previous month")
    expect anns_tab.texts(css("#figure")) == ["You owe Bo $30.00"]
    bos_tab.click("Next month")
    expect bos_tab.texts(css("h1, #figure")) == ["April 2027", "You're even"]
  })
}

test "the table and the categories have just the month's agreed purchases"
    with scenarios, test_tabs {
  play(() => {
    tab = couple_with_history().0.open_tab("/months/2027-03")
    expect tab.texts(css("td")).chunks(7).map(row => row.join(" | ")) == [
      "Market | Groceries | Mar 1, 2027 | $10.01 | You | $5.01 | $5.00",
      "Cheese | Groceries | Mar 1, 2027 | $30.00 | Bo | $22.50 | $7.50",
      "Rent | Housing | Mar 1, 2027 | $1,000.00 | You | $600.00 | $400.00",
    ]
    expect tab.is_visible("Where $1,040.01 went")
    expect tab.is_visible("You $627.51") and tab.is_visible("Bo $412.50")
    expect tab.texts(css(".by-category dt, .by-category .number"))
      == ["Housing", "$1,000.00", "Groceries", "$40.01"]

    // Each bar is as long as its total, and is divided as the shares are.
    bars = tab.bounding_boxes(css(".bar")).map(box => box.width)
    anns_parts = tab.bounding_boxes(css(".bar .mine")).map(box => box.width)
    expect (bars[1] / bars[0]).to_fixed(2) == "0.04"
    expect (anns_parts[0] / bars[0]).to_fixed(2) == "0.60"
  })
}

test "a month can be downloaded as a spreadsheet" with scenarios, test_tabs {
  play(() => {
    tab = couple_with_history().1.open_tab("/months/2027-03")
    tab.click("Download the month")
    expect tab.downloads()[0].text().trim().split_text("\r\n").list() == [
      "\u{feff}Date,Purchase,Category,Paid by,Price (USD),Bo's share,Ann's share",
      "2027-03-01,Market,Groceries,Ann,10.01,5.00,5.01",
      "2027-03-01,Cheese,Groceries,Bo,30.00,7.50,22.50",
      "2027-03-01,Rent,Housing,Ann,1000.00,400.00,600.00",
    ]
  })
}
