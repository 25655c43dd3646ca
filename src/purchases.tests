import server/scenarios { anonymous }
import ../share/money { Price }
import ../share/purchase { Category }
import ./account { joined }
import ./main { play }

// A scene starts on this purchase's usual date.
pub fn bought(
  title: Str,
  price: Price,
  category: Category = :groceries,
  on: Str = "2027-03-01",
) -> Purchase {
  Purchase { title, price, category, date: time.Date.parse(on) else panic("that isn't a date") }
}

test "each person's list has only their own purchases" with scenarios {
  play(() => {
    (ann, bo) = (joined("Ann"), joined("Bo"))
    milk = ann.send(Server.purchases.add(bought("Milk", 2.50)))
    expect ann.send(Server.purchases.list()) == [milk]
    expect bo.send(Server.purchases.list()).is_empty()
    expect anonymous().send(Server.purchases.list()) fails e and e.kind is :signed_out
  })
}

test "a purchase is dated from 2000 to tomorrow" with scenarios {
  play(() => {
    ann = joined("Ann")
    for day in ["2000-01-01", "2027-03-02"] {
      _ = ann.send(Server.purchases.add(bought("Milk", 2.50, on: day)))
    }

    expect ann.send(Server.purchases.add(bought("Milk", 2.50, on: "2027-03-03"))) fails e
      and e.message == "That day hasn't come yet."
    expect ann.send(Server.purchases.add(bought("Milk", 2.50, on: "1999-12-31"))) fails e
      and e.message == "Enter a date in 2000 or later."
  })
}
