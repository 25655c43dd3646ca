import calls { Edit }
import test_tabs { css }
import server/scenarios { TestClient, wait }
import ../share/purchase { Purchase }
import ./main { play }
import ./pairing { couple }
import ./purchases { bought }

pub fn add_all(buyer: TestClient, wanted: [Purchase]) -> List<OwnPurchase> {
  wanted.map(purchase => buyer.send(Server.purchases.add(purchase)))
}

pub fn private_titles(person: TestClient) -> List<Text> {
  person.send(Server.purchases.list()).map(own => own.purchase.title).sorted()
}

// ## Deleting

test "nothing is deleted if one of them has changed, is listed twice or is someone else's"
    with scenarios {
  play(() => {
    (ann, bo) = couple()
    [milk, tea] = add_all(ann, [bought("Milk", 2.50), bought("Tea", 4.00)]) else panic("two")
    ring = bo.send(Server.purchases.add(bought("Ring", 900.00)))
    _ = ann.send(Server.purchases.update(tea.id, Edit.of(tea.purchase, bought("Tea", 5.00))))
    second = each(copy tea, copy milk, ring)
    expect ann.send(Server.several.delete([milk, second])) fails e
      and e.message.starts_with("Nothing was deleted, because “{second.purchase.title}” has been")
    expect private_titles(ann) + private_titles(bo) == ["Milk", "Tea", "Ring"]
  })
}

test "all that a search finds are ticked and deleted, and no more than 200 at once"
    with scenarios, test_tabs {
  set_time_limit(5m)
  play(() => {
    ann = couple().0
    _ = add_all(
      ann,
      List.filled_by(250, i => bought(if i < 60 { "Coffee {i}" } else { "Tea {i}" }, 3.50)),
    )
    tab = ann.open_tab("/private")
    tab.click("Tick the first 200")
    expect tab.is_visible("200 ticked") and tab.is_visible("Delete together")
    tab.click("Page 10")
    tab.click("Select Coffee 0")
    expect tab.is_visible("You can tick up to 200 at once.")
      and not tab.is_visible("Delete together")

    tab.type("Search", "coffee")
    wait(1s)
    tab.click("Tick all 60")
    tab.click("Delete together")
    expect tab.has_text(css("dialog"), "Delete 60 purchases?")
    expect tab.has_text(css("dialog"), "That's $210.00 in all.")
    tab.click("Delete 60 purchases")
    left = private_titles(ann)
    expect left.size == 190 and left.all(title => title.starts_with("Tea"))
  })
}

test "a purchase that's edited while the question is open isn't deleted" with scenarios, test_tabs {
  play(() => {
    ann = couple().0
    tea = copy add_all(ann, [bought("Milk", 2.50), bought("Tea", 4.00)])[1]
    tab = ann.open_tab("/private")
    tab.click("Tick all 2")
    tab.click("Delete together")
    _ = ann.send(Server.purchases.update(tea.id, Edit.of(tea.purchase, bought("Tea", 5.00))))
    wait(each(0s, 5s))
    tab.click("Delete 2 purchases")
    expect tab.screen().contains("Nothing was deleted, because “Tea” has been edited")
    expect private_titles(ann) == ["Milk", "Tea"]
  })
}
