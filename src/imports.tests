import calls { Edit, Seen }
import tasks
import test_tabs { BrowserTab, css }
import server/scenarios { TestClient, kill, start, wait }
import ../share/bank { Column, Formats }
import ../share/money { Price }
import ./account { joined }
import ./main { play }
import ./model/imported { NewRow }
import ./months { february_balance }
import ./negotiation { offer, take_it_back }
import ./pairing { couple }
import ./purchases { add_all, bought, private_titles }
import ./standing_rules { even_couple_with_sixty_forty }

pub fn spent(title: Str, price: Price, on: Str = "2027-02-04") -> BankRow {
  BankRow { title, price, date: bought(title, price, on: on).date }
}

pub const usual_choices = Choices {
  date: Column { heading: "Date", position: 0 },
  description: Column { heading: "Details", position: 1 },
  amount: Column { heading: "Amount", position: 2 },
  formats: Formats { order: :day_first, mark: :point, sign: :negative },
}

// Ticks every row that the preview says is new.
pub fn all_new(person: TestClient, rows: [BankRow]) -> List<TickedRow> {
  var ticked = List<TickedRow>()
  for i, standing in person.send(Server.imports.preview(rows)) {
    :new(NewRow { category, times_imported, .. }) = standing else continue
    ticked.push(TickedRow { row: rows[i], category, times_imported })
  }

  ticked
}

pub fn import_all(person: TestClient, rows: [BankRow]) {
  person.send(Server.imports.confirm(all_new(person, rows)))
}

fn previewed(person: TestClient, rows: [BankRow]) -> List<Text> {
  person.send(Server.imports.preview(rows)).map(standing => match standing {
    :new(NewRow { category, lookalike: some(:mine(title)), .. }) => "{category.name}, like {title}"
    :new(NewRow { category, lookalike: some(:partners(title)), .. }) =>
      "{category.name}, repeats {title}"
    :new(NewRow { category, .. }) => "{category.name}"
    :already_imported => "imported"
    :unusable(reason) => reason
  })
}

test "a row stays imported whatever becomes of its purchase, and only for whoever imported it"
    with scenarios {
  play(() => {
    (ann, bo) = couple()
    coffee = spent("Coffee", 3.50)
    import_all(ann, [coffee])
    own = copy ann.send(Server.purchases.list())[0]
    fate = each("edited", "deleted", "put forward", "taken back")
    match fate {
      "edited" =>
        _ = ann.send(Server.purchases.update(own.id, Edit.of(own.purchase, bought("Tea", 4.00))))
      "deleted" => ann.send(Server.purchases.delete(Seen.of(own)))
      else => {
        id = ann.send(Server.negotiation.put_forward(Seen.of(own), :percent(50), ""))
        if fate == "taken back" { take_it_back(ann, id) }
      }
    }

    kill()
    start([])
    for_bo = if fate == "put forward" { "other, repeats Coffee" } else { "other" }
    expect previewed(ann, [coffee]) == ["imported"] and previewed(bo, [coffee]) == [for_bo]
    unlike = [spent("COFFEE", 3.50), spent("Coffee", 3.51), spent("Coffee", 3.50, on: "2027-02-05")]
    expect not previewed(ann, unlike).has("imported")
  })
}

test "identical rows are counted, and one that isn't ticked isn't remembered" with scenarios {
  play(() => {
    ann = couple().0
    coffees = List.filled(3, spent("Coffee", 3.50))
    ann.send(Server.imports.confirm(all_new(ann, coffees)[1..]))
    expect previewed(ann, coffees) == ["imported", "imported", "other, like Coffee"]
    expect previewed(ann, coffees[..1]) == ["imported"]
    import_all(ann, coffees)
    expect all_new(ann, coffees).is_empty() and private_titles(ann).size == 3
  })
}

test "a row's category comes from one's own purchases, and its lookalike is never a partner's secret"
    with scenarios {
  play(() => {
    (ann, bo) = couple()
    _ = add_all(ann, [
      bought("bäckerei ", 1.00, :groceries, on: "2027-01-20"),
      bought("Bäckerei", 2.00, :gifts, on: "2027-01-10"),
      bought("Gym", 3.00, :fun, on: "2027-01-10"),
    ])
    _ = offer(ann, bought("gym", 25.00, :health, on: "2027-02-04"))
    _ = offer(bo, bought("Gym", 7.00, :travel, on: "2027-02-05"))
    _ = add_all(bo, [bought("Ring", 900.00, :gifts, on: "2027-02-04")])
    rows = [
      spent("BÄCKEREI", 1.00),
      spent("GYM", 7.00, on: "2027-02-05"),
      spent("Ring", 900.00),
      spent("Club", 25.00),
    ]
    expect previewed(ann, rows) == ["groceries", "health, repeats Gym", "other", "other, like gym"]
  })
}

test "a typed purchase's rules apply, and one bad row stops them all" with scenarios {
  play(() => {
    ann = couple().0
    rows = ["2000-01-01", "2027-03-02", "1999-12-31", "2027-03-03"].map(
      day => spent("Tea", 4.00, on: day)
    )
    expect previewed(ann, rows)
      == ["other", "other", "Enter a date in 2000 or later.", "That day hasn't come yet."]
    ticked = rows.map(row => TickedRow { row, category: :other, times_imported: 0 })
    expect ann.send(Server.imports.confirm(ticked)) fails e and e.kind is :invalid
    expect private_titles(ann).is_empty() and all_new(ann, rows).size == 2
    expect joined("Cy").send(Server.imports.confirm(ticked[..1])) fails e and e.code == "unpaired"
  })
}

test "if two tabs confirm files that overlap, just one of them adds anything" with scenarios {
  play(() => {
    ann = couple().0
    rows = [spent("Jam", 3.00), spent("Milk", 2.50), spent("Tea", 4.00)]
    files = [all_new(ann, rows[..2]), all_new(ann, rows[1..])]
    simulate(only: [], () => {
      worked =
        tasks.map_index(2, i => ann.post_call(Server.imports.confirm(files[i])).status() == 200)
      expect worked[0] != worked[1]
      expect private_titles(ann).join(" ") == if worked[0] { "Jam Milk" } else { "Milk Tea" }
    })
  })
}

test "an import that's sent again after a crash, as a new request, adds each row once"
    with scenarios {
  play(() => {
    ann = couple().0
    call = Server.imports.confirm(all_new(ann, [
      spent("Jam", 3.00), spent("Tea", 4.00), spent("Tea", 4.00),
    ]))
    _ = simulate(() => ann.post_call(call))
    expect private_titles(ann).size is 0 | 3
    _ = ann.post_call(call)
    expect private_titles(ann) == ["Jam", "Tea", "Tea"]
  })
}

test "each person's choices are remembered for them alone" with scenarios {
  play(() => {
    (ann, bo) = couple()
    ann.send(Server.imports.remember(usual_choices))
    expect ann.send(Server.imports.last_choices()) == usual_choices
    expect bo.send(Server.imports.last_choices()) is none
  })
}

// ## Through the page

const header = "Date,Details,Amount,Balance\n"

pub const february_file = header + """
  03/02/2027,CORNER MARKET,-84.37,915.63
  04/02/2027,Coffee,-3.50,912.13
  04/02/2027,Coffee,-3.50,908.63
  05/02/2027,Salary,"2,000.00","2,908.63"
  06/02/2027,"Rent, February","-1,200.00","1,708.63"
  30/02/2027,Gym,-25.00,"1,683.63"
  07/02/2027,Fee,-1.005,
  """

pub const tea_file = "Date,Details,Amount\n01/02/2027,Tea,-4.00"

pub fn choose_file(tab: BrowserTab, contents: [u8]) {
  tab.add_file("bank.csv", "text/csv", contents)
  tab.type(css("input[type=file]"), "bank.csv")
}

pub fn open_preview(person: TestClient, contents: Str) -> BrowserTab {
  person.send(Server.imports.remember(usual_choices))
  tab = person.open_tab("/private")
  choose_file(tab, contents)
  tab
}

fn make_choices(tab: BrowserTab, mark: Str, sign: Str) {
  for i, label in ["Date column", "Description column", "Amount column"] { tab.type(label, "{i}") }
  tab.type("Dates are", "day_first")
  tab.type("Decimal mark", mark)
  tab.type("Spending is", sign)
}

pub fn statuses(tab: BrowserTab) -> List<Text> { tab.texts(css("td.row-status")) }

fn filed(person: TestClient) -> List<Text> {
  person.send(Server.purchases.list()).reversed().map(own => {
    Purchase { date, title, price, category } = own.purchase
    "{date} {title} {price} {category.name}"
  })
}

test "a statement is previewed and imported, and the next one knows what it overlaps"
    with scenarios, test_tabs {
  play(() => {
    (ann, bo) = even_couple_with_sixty_forty()
    (tab, bos_tab) = (ann.open_tab("/private"), bo.open_tab("/months/2027-02"))
    choose_file(tab, february_file)
    make_choices(tab, "point", "negative")
    expect statuses(tab) == [
      "New Line 2.",
      "New Line 3.",
      "New Line 4.",
      "Not spending Line 5. It's money in.",
      "New Line 6.",
      "Unusable Line 7. The date isn't a real one with the day first and a four-digit year.",
      "Unusable Line 8. The amount must be from 0.01 to 1,000,000, with up to two decimals.",
    ]
    expect tab.is_visible("4 new, 0 already imported, 1 not spending, 2 unusable")
    for (line, category) in [
      (2, "groceries"), (3, "eating_out"), (4, "eating_out"), (6, "housing"),
    ] {
      expect tab.is_checked("Import line {line}")
        and tab.value("Category of line {line}") == "other"
      tab.type("Category of line {line}", category)
    }

    expect filed(ann).is_empty()
    tab.click("Add privately")
    expect tab.is_visible("4 purchases, $1,291.37")
    expect filed(ann) == [
      "2027-02-03 CORNER MARKET 84.37 groceries",
      "2027-02-04 Coffee 3.50 eating_out",
      "2027-02-04 Coffee 3.50 eating_out",
      "2027-02-06 Rent, February 1200.00 housing",
    ]
    wait(1s)
    expect bos_tab.is_visible("You're even") and february_balance(bo) == 0

    [rent, coffee, _, market] = ann.send(Server.purchases.list()) else panic("there are four")
    renamed = Purchase { ..market.purchase, title: "Weekly shop" }
    _ = ann.send(Server.purchases.update(market.id, Edit.of(market.purchase, renamed)))
    _ = ann.send(Server.negotiation.put_forward(Seen.of(rent), :percent(50), ""))
    ann.send(Server.purchases.delete(Seen.of(coffee)))
    tab.reload()
    choose_file(tab, february_file)
    expect tab.is_visible("0 new, 4 already imported, 1 not spending, 2 unusable")
    expect tab.is_disabled("Add privately")
    tab.click("Cancel")

    choose_file(tab, header + "04/02/2027,Coffee,-3.50,\n".repeat(3) + "10/02/2027,COFFEE,-4.00,")
    expect statuses(tab) == [
      "Already imported Line 2.",
      "Already imported Line 3.",
      "New Line 4. You already have a purchase of $3.50 on that day: Coffee.",
      "New Line 5.",
    ]
    expect not tab.is_checked("Import line 4") and tab.is_checked("Import line 5")
    expect tab.value("Category of line 5") == "eating_out" and tab.is_visible("1 ticked, $4.00")
    tab.click("Import line 4")
    tab.click("Import line 5")
    tab.click("Add privately")
    expect private_titles(ann) == ["Coffee", "Coffee", "Weekly shop"]
  })
}

test "the preview follows the choices, and a column that a file lacks is asked for again"
    with scenarios, test_tabs {
  play(() => {
    ann = couple().0
    ann.send(Server.imports.remember(usual_choices))
    tab = ann.open_tab("/private")
    choose_file(tab, "Balance,Amount,Details,Date\n-5.00,-3.50,Coffee,04/02/2027")
    cells = css("td:is(.wrap, .as-written)")
    expect tab.texts(cells) == ["Coffee", "Feb 4, 2027", "$3.50"]
    tab.click("Cancel")

    choose_file(tab, "\u{feff}Datum;Text;Betrag\n01.02.2027; Bäckerei ;1.234,50")
    expect tab.value("Amount column") == "" and tab.count(css("table")) == 0
    make_choices(tab, "comma", "positive")
    expect tab.texts(cells) == ["Bäckerei", "Feb 1, 2027", "$1,234.50"]
    tab.type("Dates are", "month_first")
    expect tab.texts(cells) == ["Bäckerei", "Jan 2, 2027", "$1,234.50"]
    tab.type("Spending is", "negative")
    expect statuses(tab) == ["Not spending Line 2. It's money in."]
    tab.type("Amount column", "0")
    expect tab.count(css("table")) == 0 and tab.is_disabled("Add privately")
  })
}

test "a file with the same headings is read by the last choices, without asking"
    with scenarios, test_tabs {
  play(() => {
    tab = couple().0.open_tab("/private")
    choose_file(tab, tea_file)
    make_choices(tab, "point", "negative")
    tab.click("Add privately")

    // This card has the month first, and spending positive.
    rows = "11/04/2026,Dinner,60.00\n11/05/2026,PAYMENT THANK YOU,-500.00"
    choose_file(tab, "Date,Details,Amount\n{rows}")
    expect statuses(tab) == ["Not spending Line 2. It's money in.", "New Line 3."]
    expect tab.texts(css("tr:last-child .as-written")) == ["May 11, 2026", "$500.00"]
    expect tab.is_checked("Import line 3") and tab.is_visible("1 ticked, $500.00")
  })
}

test "a comma at the end of each row neither shrinks an amount nor spoils the file"
    with scenarios, test_tabs {
  play(() => {
    rows = "01/02/2027,Rent,-1,200.00,\n02/02/2027,Coffee,-3.50,912.13,\nClosing balance 912.13"
    tab = open_preview(couple().0, header + rows)
    expect statuses(tab) == [
      "Unusable Line 2. The amount and the next cell could be one amount that's split at its comma.",
      "New Line 3.",
      "Unusable Line 4. It has too few cells.",
    ]
    expect tab.is_visible("1 ticked, $3.50")
  })
}

test "a closing line that's as wide as the header leaves a row that ends with a comma unusable"
    with scenarios, test_tabs {
  play(() => {
    contents = "Date,Details,Amount\n01/02/2027,Tea,-4.00,\nClosing balance,100.00,"
    expect statuses(open_preview(couple().0, contents)) == [
      "Unusable Line 2. It has more cells than the header.",
      "Not spending Line 3. It has no amount.",
    ]
  })
}

fn shops(count: Int) -> Text {
  header + List.filled_by(count, i => "03/02/2027,Shop {i},-1.00,\n").join("")
}

test "a file of 1,000 rows is imported, and a longer or larger one is refused"
    with scenarios, test_tabs {
  set_time_limit(5m)
  play(() => {
    ann = couple().0
    ann.send(Server.imports.remember(usual_choices))
    tab = ann.open_tab("/private")
    choose_file(tab, shops(1001))
    expect tab.is_visible("That file has over 1,000 rows.")
    choose_file(tab, shops(1) + "\n".repeat(1_000_000))
    expect tab.is_visible("That file is over 1 MB.")
    choose_file(tab, shops(1000))
    tab.click("Add privately")
    expect tab.is_visible("1,000 purchases, $1,000.00")
  })
}

test "an import that wouldn't fit adds nothing, and its rows are still new"
    with scenarios, test_tabs {
  set_time_limit(10m)
  play(() => {
    ann = couple().0
    ann.send(Server.imports.remember(usual_choices))
    earlier = List.filled_by(19_998, i => TickedRow {
      row: spent("Old {i}", 2.00),
      category: :other,
      times_imported: 0,
    })

    for file in earlier.chunks(1000) { ann.send(Server.imports.confirm(file)) }
    tab = ann.open_tab("/private")
    choose_file(tab, shops(3))
    tab.click("Add privately")
    expect tab.is_visible("Nothing was added, because you'd have over 20,000 private purchases.")
    tab.click("Cancel")
    expect tab.is_visible("19,998 purchases, $39,996.00")

    // The server stops short a query this long if it comes with a page's save, and the page asks
    // again. A scene takes that for a failure, so the rest is done without the page.
    tab.close()
    ann.send(Server.purchases.delete(Seen.of(ann.send(Server.purchases.list())[0])))
    rows = List.filled_by(3, i => spent("Shop {i}", 1.00, on: "2027-02-03"))
    expect previewed(ann, rows) == ["other", "other", "other"]
    import_all(ann, rows)
    expect private_titles(ann).size == 20_000
  })
}

test "nothing is imported twice from a second tab, or after a lost reply"
    with scenarios, test_tabs {
  play(() => {
    ann = couple().0
    ann.send(Server.imports.remember(usual_choices))
    (first, second) = (ann.open_tab("/private"), ann.open_tab("/private"))
    choose_file(first, shops(2))
    choose_file(second, shops(3))
    first.set_network(each(:ok, :lost_request(1), :lost_reply(1)))
    first.click("Add privately")
    wait(10s)
    expect first.is_visible("2 purchases, $2.00")

    second.click("Add privately")
    expect second.has_text(css(".alert"), "Nothing was added, because some of these rows have been")
    expect second.is_visible("1 new, 2 already imported, 0 not spending, 0 unusable")
    expect second.is_enabled("Cancel")
    second.click("Import line 4")
    second.click("Add privately")
    expect private_titles(ann) == ["Shop 0", "Shop 1", "Shop 2"]
  })
}

test "a preview that couldn't be fetched can be tried again" with scenarios, test_tabs {
  play(() => {
    tab = couple().0.open_tab("/private")
    choose_file(tab, shops(2))
    tab.set_network(:offline)
    make_choices(tab, "point", "negative")
    wait(1m)
    tab.set_network(:ok)
    tab.click(css(".import button", text: "Try again"))
    expect tab.is_visible("2 ticked, $2.00")
  })
}
