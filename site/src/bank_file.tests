const header = "Date,Details,Amount\n"

fn refusal(bytes: [u8]) -> Text {
  _ = BankFile.read(bytes) catch problem { return problem.reason }
  "accepted"
}

// Each row's line, and its description and price or else what's wrong with it.
fn lines(text: Str, mark: DecimalMark = :point) -> List<Text> {
  file = BankFile.read(text)
  (at, formats) = (
    Positions { date: 0, description: 1, amount: 2 },
    Formats { order: :day_first, mark, sign: :negative },
  )
  file.rows.map(row => match file.reading(row, at, formats) {
    :spending(spent) => "{row.line}: {spent.title} {spent.price}"
    :not_spending(reason) | :unusable(reason) => "{row.line}: {reason}"
  })
}

test "the header shows whether a file has commas or semicolons" {
  file = BankFile.read("\u{feff}Datum;Text;Betrag\r\n01.02.2027; Bäckerei, Ost, 2 ;1.234,50\r\n")
  expect file.headings == ["Datum", "Text", "Betrag"]
  expect file.rows == [FileRow { line: 2, cells: ["01.02.2027", " Bäckerei, Ost, 2 ", "1.234,50"] }]
  expect lines("{header}1/2/2027,a;b;c;d,-1") == ["2: a;b;c;d 1.00"]
  expect lines("Day;Who, what, where, why;Sum\n1/2/2027;Tea;-1\n2/2/2027;Jam;-2")
    == ["2: Tea 1.00", "3: Jam 2.00"]
}

test "a row has the line that it starts on, after blank lines and cells of several" {
  expect lines("{header}\n1/2/2027,\"Rent,\nMay\",-1\n2/2/2027,12\" pipe, \"-2,000\"\n,,\nThe end")
    == [
      "3: Rent,\nMay 1.00",
      "5: 12\" pipe 2000.00",
      "6: It has no amount.",
      "7: It has too few cells.",
    ]
}

test "an amount that's split by its own comma isn't read as a smaller one" {
  expect lines("Date,Details,Amount,Balance\n1/2/2027,Rent,-1,200.00,\n1/2/2027,Tea,-1,")
    == ["2: It has more cells than the header.", "3: Tea 1.00"]
  expect lines("{header}1/2/2027,Tea,-1,\n1/2/2027,Jam,-2,") == ["2: Tea 1.00", "3: Jam 2.00"]
}

test "nor is it when every row ends with a comma, or it's the only row" {
  rent = "Date,Details,Amount,Balance\n01/02/2027,Rent,-1,200.00,\n"
  unusable = "2: The amount and the next cell could be one amount that's split at its comma."
  expect lines(rent) == [unusable]
  expect lines(rent + "02/02/2027,Coffee,-3.50,912.13,") == [unusable, "3: Coffee 3.50"]
}

test "a whole amount is read beside a balance if no comma was dropped, or it couldn't join them" {
  expect lines("Date,Details,Amount,Balance\n1/2/2027,Tea,-4,912.13") == ["2: Tea 4.00"]
  expect lines("Date,Details,Amount,Balance,Note\n1/2/2027,Tea,-4,912.13,") == ["2: Tea 4.00"]
  expect lines("Date,Details,Amount,Balance,Note\n1/2/2027,Tea,-4,912.13") == ["2: Tea 4.00"]
  expect lines("Date,Details,Amount,Balance\n1/2/2027,Tea,-4,12.13,") == ["2: Tea 4.00"]
  expect lines("Date;Details;Amount;Balance\n1/2/2027;Tea;-4;912.13;") == ["2: Tea 4.00"]
}

test "a closing line doesn't spoil the rows that end with a comma" {
  rows = """
    01/02/2027,Tea,-4.00,
    02/02/2027,Jam,-3,
    03/02/2027,Rent,"-1,200.00",
    Closing balance 100.00
    """
  expect lines(header + rows)
    == ["2: Tea 4.00", "3: Jam 3.00", "4: Rent 1200.00", "5: It has too few cells."]
}

test "a file can have 1,000 rows and 1 MB, and no more" {
  row = "1/2/2027,Tea,-1\n"
  expect lines(header + row.repeat(1000) + "\n\n").size == 1000
  expect refusal(header + row.repeat(1001)) == "That file has over 1,000 rows."
  largest = (header + row).pad_end(1_000_000, fill: '\n')
  expect refusal(largest) == "accepted"
  expect refusal(largest + "\n") == "That file is over 1 MB."
}

test "any other file is refused with a reason" {
  expect refusal(concat([header, "1/2/2027,B", [0xe4], "ckerei,-1"])).contains("UTF-8")
  expect refusal("a\0,\0b\0,\0c\0\n\0").contains("UTF-8")
  for text in ["", "Date\tDetails\tAmount\n1/2/2027\tTea\t-1", "Date,Amount\n1/2/2027,-1"] {
    expect refusal(text).contains("commas or semicolons")
  }

  expect refusal("1/2/2027,Tea,-1\n2/2/2027,Jam,-2").contains("a header row")
  expect refusal(header).contains("no rows")
  expect refusal("{header}1/2/2027,Tea,-1\n2/2/2027,\"Jam,-2\n").starts_with("Line 3 ")
}

test "no file makes the reader panic" (pieces: List<u8>) {
  parts = [",", ";", "\"", "\n", "\r", "1/2/2027", "-1", ".", "é", " ", header]
  _ = lines(pieces.map(n => parts[Int(n) % parts.size]).join("")) catch _ { return }
}

// ## Statements that a bank might write

data Bank { separator: Text, mark: DecimalMark, ends_rows: Bool, quotes_amounts: Bool }

// Amounts are given here with a decimal point. A careless bank doesn't quote one that has the
// file's separator in it.
fn Bank.row(self, amount: Str, balance: Str) -> Text {
  figures = [amount, balance].map(figure => {
    swapped = figure.replace(",", "_").replace(".", ",").replace("_", ".")
    local = if @mark is :point { Text(figure) } else { swapped }
    if @quotes_amounts { "\"{local}\"" } else { local }
  })

  ending = if @ends_rows { @separator } else { "" }
  ["1/2/2027", "Shop", figures[0], figures[1]].join(@separator) + ending
}

// What each row is read as.
fn Bank.read(self, rows: [Text]) -> List<Text> {
  heading = ["Date", "Details", "Amount", "Balance"].join(@separator)
  lines("{heading}\n{rows.join("\n")}", mark: @mark).map(it => Text(it.cut(' ').1 else it))
}

fn each_bank() -> Bank {
  Bank {
    separator: each(",", ";"),
    mark: each(DecimalMark.all),
    ends_rows: each(true, false),
    quotes_amounts: each(true, false),
  }
}

// How each is written, and its price.
const amounts: List<(Text, Text)> = [
  ("-3", "3.00"),
  ("-3.50", "3.50"),
  ("-1,200", "1200.00"),
  ("-1,200.50", "1200.50"),
  ("-1,23,456", "123456.00"),
  ("-1,000,000.00", "1000000.00"),
]

const balances: List<Text> = ["", "50", "912.13", "1,912.13", "-912.13"]

test "a row is read at its true price or not at all, whatever is beside it" {
  bank = each_bank()
  rows =
    amounts.flat_map(((amount, price)) => balances.map(it => (bank.row(amount, it), copy price)))
  for (row, price) in rows {
    for beside in ["", "Closing balance"] + rows.map(it => copy it.0) {
      reading = copy bank.read([copy row, beside])[0]
      expect reading == "Shop {price}" or not reading.starts_with("Shop")
    }
  }
}

test "a row that can only mean one thing is read, and a short line spoils no other" {
  bank = Bank { ..each_bank(), quotes_amounts: true }
  plain = amounts.filter(it => it.0.contains("."))
  for short in ["Closing balance 100.00", " ", "Total{bank.separator}"] {
    for place in 0..=plain.size {
      var rows = plain.map(it => bank.row(it.0, "912.13"))
      var expected = plain.map(it => "Shop {it.1}")
      rows.insert(place, Text(short))
      expected.insert(place, "It has too few cells.")
      expect bank.read(rows) == expected
    }
  }
}
