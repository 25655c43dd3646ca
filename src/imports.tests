import calls { Edit, Seen }
import tasks
import server/scenarios { TestClient, kill, start }
import ../share/bank { Column, Formats }
import ../share/money { Price }
import ./account { joined }
import ./main { play }
import ./model/imported { NewRow }
import ./negotiation { latest, offer }
import ./pairing { couple }
import ./purchases { bought }
import ./several { add_all, private_titles }

pub fn spent(title: Str, price: Price, on: Str = "2027-02-04") -> BankRow {
  BankRow { title, price, date: bought(title, price, on: on).date }
}

pub const usual_choices = Choices {
  date: Column { heading: "Date", position: 0 },
  description: Column { heading: "Details", position: 1 },
  amount: Column { heading: "Amount", position: 2 },
  formats: Formats { order: :day_first, mark: :point, sign: :negative },
}

// Ticks every row that the preview says is new.
pub fn all_new(person: TestClient, rows: [BankRow]) -> List<TickedRow> {
  var ticked = List<TickedRow>()
  for i, standing in person.send(Server.imports.preview(rows)) {
    :new(NewRow { category, times_imported, .. }) = standing else continue
    ticked.push(TickedRow { row: rows[i], category, times_imported })
  }

  ticked
}

pub fn import_all(person: TestClient, rows: [BankRow]) {
  person.send(Server.imports.confirm(all_new(person, rows)))
}

fn previewed(person: TestClient, rows: [BankRow]) -> List<Text> {
  person.send(Server.imports.preview(rows)).map(standing => match standing {
    :new(NewRow { category, lookalike: some(title), .. }) => "{category.name}, like {title}"
    :new(NewRow { category, .. }) => "{category.name}"
    :already_imported => "imported"
    :unusable(reason) => reason
  })
}

test "a row stays imported whatever becomes of its purchase, and only for whoever imported it"
    with scenarios {
  play(() => {
    (ann, bo) = couple()
    coffee = spent("Coffee", 3.50)
    import_all(ann, [coffee])
    own = copy ann.send(Server.purchases.list())[0]
    match each("edited", "deleted", "put forward", "taken back") {
      "edited" =>
        _ = ann.send(Server.purchases.update(own.id, Edit.of(own.purchase, bought("Tea", 4.00))))
      "deleted" => ann.send(Server.purchases.delete(Seen.of(own)))
      fate => {
        id = ann.send(Server.negotiation.put_forward(Seen.of(own), :percent(50), ""))
        if fate == "taken back" { ann.send(Server.negotiation.take_back(latest(ann, id))) }
      }
    }

    kill()
    start([])
    expect previewed(ann, [coffee]) == ["imported"] and previewed(bo, [coffee]) == ["other"]
    unlike = [spent("COFFEE", 3.50), spent("Coffee", 3.51), spent("Coffee", 3.50, on: "2027-02-05")]
    expect not previewed(ann, unlike).has("imported")
  })
}

test "identical rows are counted, and one that isn't ticked isn't remembered" with scenarios {
  play(() => {
    ann = couple().0
    coffees = List.filled(3, spent("Coffee", 3.50))
    ann.send(Server.imports.confirm(all_new(ann, coffees)[1..]))
    expect previewed(ann, coffees) == ["imported", "imported", "other, like Coffee"]
    expect previewed(ann, coffees[..1]) == ["imported"]
    import_all(ann, coffees)
    expect all_new(ann, coffees).is_empty() and private_titles(ann).size == 3
  })
}

test "a row's category and its lookalike come from one's own purchases, and never a partner's"
    with scenarios {
  play(() => {
    (ann, bo) = couple()
    _ = add_all(ann, [
      bought("bäckerei ", 1.00, :groceries, on: "2027-01-20"),
      bought("Bäckerei", 2.00, :gifts, on: "2027-01-10"),
      bought("Gym", 3.00, :fun, on: "2027-01-10"),
    ])
    _ = offer(ann, bought("gym", 25.00, :health, on: "2027-02-04"))
    _ = offer(bo, bought("Gym", 7.00, :travel, on: "2027-02-05"))
    _ = add_all(bo, [bought("Ring", 900.00, :gifts, on: "2027-02-04")])
    rows = [
      spent("BÄCKEREI", 1.00),
      spent("GYM", 7.00, on: "2027-02-05"),
      spent("Ring", 900.00),
      spent("Club", 25.00),
    ]
    expect previewed(ann, rows) == ["groceries", "health", "other", "other, like gym"]
  })
}

test "a typed purchase's rules apply, and one bad row stops them all" with scenarios {
  play(() => {
    ann = couple().0
    rows = ["2000-01-01", "2027-03-02", "1999-12-31", "2027-03-03"].map(
      day => spent("Tea", 4.00, on: day)
    )
    expect previewed(ann, rows)
      == ["other", "other", "Enter a date in 2000 or later.", "That day hasn't come yet."]
    ticked = rows.map(row => TickedRow { row, category: :other, times_imported: 0 })
    expect ann.send(Server.imports.confirm(ticked)) fails e and e.kind is :invalid
    expect private_titles(ann).is_empty() and all_new(ann, rows).size == 2
    expect joined("Cy").send(Server.imports.confirm(ticked[..1])) fails e and e.code == "unpaired"
  })
}

test "if two tabs confirm files that overlap, just one of them adds anything" with scenarios {
  play(() => {
    ann = couple().0
    rows = [spent("Jam", 3.00), spent("Milk", 2.50), spent("Tea", 4.00)]
    files = [all_new(ann, rows[..2]), all_new(ann, rows[1..])]
    simulate(only: [], () => {
      worked =
        tasks.map_index(2, i => ann.post_call(Server.imports.confirm(files[i])).status() == 200)
      expect worked[0] != worked[1]
      expect private_titles(ann).join(" ") == if worked[0] { "Jam Milk" } else { "Milk Tea" }
    })
  })
}

test "an import that's sent again after a crash, as a new request, adds each row once"
    with scenarios {
  play(() => {
    ann = couple().0
    call = Server.imports.confirm(all_new(ann, [
      spent("Jam", 3.00), spent("Tea", 4.00), spent("Tea", 4.00),
    ]))
    _ = simulate(() => ann.post_call(call))
    expect private_titles(ann).size is 0 | 3
    _ = ann.post_call(call)
    expect private_titles(ann) == ["Jam", "Tea", "Tea"]
  })
}

test "each person's choices are remembered for them alone" with scenarios {
  play(() => {
    (ann, bo) = couple()
    ann.send(Server.imports.remember(usual_choices))
    expect ann.send(Server.imports.last_choices()) == usual_choices
    expect bo.send(Server.imports.last_choices()) is none
  })
}
