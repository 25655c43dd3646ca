import test_tabs { BrowserTab, css, open_blank_tab }
import server/scenarios { TestClient, anonymous, wait }
import ../share/money { Price }
import ../share/purchase { Category }
import ./account { joined, sign_in_by_form }
import ./main { play }
import ./pairing { couple }

// A scene starts on this purchase's usual date.
pub fn bought(
  title: Str,
  price: Price,
  category: Category = :groceries,
  on: Str = "2027-03-01",
) -> Purchase {
  Purchase { title, price, category, date: time.Date.parse(on) else panic("that isn't a date") }
}

pub fn add_all(buyer: TestClient, wanted: [Purchase]) -> List<OwnPurchase> {
  wanted.map(purchase => buyer.send(Server.purchases.add(purchase)))
}

pub fn private_titles(person: TestClient) -> List<Text> {
  person.send(Server.purchases.list()).map(own => own.purchase.title).sorted()
}

test "each person's list has only their own purchases" with scenarios {
  play(() => {
    (ann, bo) = couple()
    milk = ann.send(Server.purchases.add(bought("Milk", 2.50)))
    expect ann.send(Server.purchases.list()) == [milk]
    expect bo.send(Server.purchases.list()).is_empty()
    expect anonymous().send(Server.purchases.list()) fails e and e.kind is :signed_out
  })
}

test "someone with no partner can't enter a purchase yet" with scenarios {
  play(() => {
    expect joined("Cy").send(Server.purchases.add(bought("Milk", 2.50))) fails e
      and e.code == "unpaired"
  })
}

test "a purchase is dated from 2000 to tomorrow" with scenarios {
  play(() => {
    ann = couple().0
    for day in ["2000-01-01", "2027-03-02"] {
      _ = ann.send(Server.purchases.add(bought("Milk", 2.50, on: day)))
    }

    expect ann.send(Server.purchases.add(bought("Milk", 2.50, on: "2027-03-03"))) fails e
      and e.message == "That day hasn't come yet."
    expect ann.send(Server.purchases.add(bought("Milk", 2.50, on: "1999-12-31"))) fails e
      and e.message == "Enter a date in 2000 or later."
  })
}

test "not even a partner can edit or delete a private purchase" with scenarios {
  play(() => {
    (ann, bo) = couple()
    milk = ann.send(Server.purchases.add(bought("Milk", 2.50)))
    to_tea = Edit.of(milk.purchase, bought("Tea", 4.00))
    expect bo.send(Server.purchases.update(milk.id, to_tea)) fails e and e.kind is :not_found
    expect bo.send(Server.purchases.delete(Seen.of(milk))) fails e and e.kind is :not_found
    expect ann.send(Server.purchases.list()) == [milk]
  })
}

test "a screen that's behind can't overwrite or delete a purchase" with scenarios {
  play(() => {
    ann = couple().0
    milk = ann.send(Server.purchases.add(bought("Milk", 2.50)))
    _ = ann.send(Server.purchases.update(milk.id, Edit.of(milk.purchase, bought("Tea", 4.00))))
    late = Edit.of(milk.purchase, bought("Jam", 3.00))
    expect ann.send(Server.purchases.update(milk.id, late)) fails e
      and e.code == "changed_elsewhere"
    expect ann.send(Server.purchases.delete(Seen.of(milk))) fails e
      and e.code == "changed_elsewhere"
  })
}

// ## Through the page

pub fn add_by_form(tab: BrowserTab, title: Str, price: Str) {
  tab.type("What did you buy?", title)
  tab.type("How much?", price)
  tab.click("Add privately")
}

test "the private list shows the latest first, and adds up what's shown" with scenarios, test_tabs {
  play(() => {
    tab = couple().0.open_tab("/private")
    expect tab.has_text(css(".empty"), "You have no private purchases.")
    add_by_form(tab, "Milk", "2.50")
    tab.type("What kind?", "gifts")
    tab.type("When?", "2027-02-14")
    add_by_form(tab, "Roses", "1200")
    expect tab.texts(css("td:not(:first-child, :last-child)")) == [
      "Milk", "Groceries", "Mar 1, 2027", "$2.50", "Roses", "Gifts", "Feb 14, 2027", "$1,200.00",
    ]
    expect tab.is_visible("2 purchases, $1,202.50")
    tab.type("Search", "mil")
    wait(1s)
    expect tab.is_visible("1 purchase, $2.50")
  })
}

test "a mistake is explained, and what was typed stays" with scenarios, test_tabs {
  play(() => {
    tab = couple().0.open_tab("/private")
    add_by_form(tab, "Milk", "-2")
    expect tab.is_visible("Enter an amount from 0.01 to 1,000,000.")
    tab.type("When?", "2072-03-01")
    add_by_form(tab, "Milk", "2")
    expect tab.is_visible("That day hasn't come yet.") and tab.value("What did you buy?") == "Milk"
  })
}

test "the form offers the reader's own date, and moves on at midnight" with scenarios, test_tabs {
  play(() => {
    (_, tab) = (couple(), open_blank_tab())
    tab.set_time_zone("Pacific/Honolulu")
    tab.visit("/private")
    sign_in_by_form(tab, "Ann", "a-password")
    expect tab.value("When?") == "2027-02-28"
    wait(62m)
    expect tab.value("When?") == "2027-03-01"
  })
}

test "a purchase is edited, and then deleted" with scenarios, test_tabs {
  play(() => {
    tab = couple().0.open_tab("/private")
    add_by_form(tab, "Milk", "25")
    tab.click("More for Milk")
    tab.click("Edit")
    tab.type(css("dialog [inputmode=decimal]"), "2.5")
    tab.click("Save")
    expect tab.is_visible("1 purchase, $2.50")
    tab.click("More for Milk")
    tab.click("Delete")
    tab.click("Delete it")
    expect tab.has_text(css(".empty"), "You have no private purchases.")
  })
}
