const header = "Date,Details,Amount\n"

fn refusal(bytes: [u8]) -> Text {
  _ = BankFile.read(bytes) catch problem { return problem.reason }
  "accepted"
}

// Each row's line, and its description and price or else what's wrong with it.
fn lines(text: Str) -> List<Text> {
  file = BankFile.read(text)
  (at, formats) = (
    Positions { date: 0, description: 1, amount: 2 },
    Formats { order: :day_first, mark: :point, sign: :negative },
  )
  file.rows.map(row => match file.reading(row, at, formats) {
    :spending(spent) => "{row.line}: {spent.title} {spent.price}"
    :not_spending(reason) | :unusable(reason) => "{row.line}: {reason}"
  })
}

test "the header shows whether a file has commas or semicolons" {
  file = BankFile.read("\u{feff}Datum;Text;Betrag\r\n01.02.2027; Bäckerei, Ost, 2 ;1.234,50\r\n")
  expect file.headings == ["Datum", "Text", "Betrag"]
  expect file.rows == [FileRow { line: 2, cells: ["01.02.2027", " Bäckerei, Ost, 2 ", "1.234,50"] }]
  expect lines("{header}1/2/2027,a;b;c;d,-1") == ["2: a;b;c;d 1.00"]
  expect lines("Day;Who, what, where, why;Sum\n1/2/2027;Tea;-1\n2/2/2027;Jam;-2")
    == ["2: Tea 1.00", "3: Jam 2.00"]
}

test "a row has the line that it starts on, after blank lines and cells of several" {
  expect lines("{header}\n1/2/2027,\"Rent,\nMay\",-1\n2/2/2027,12\" pipe, \"-2,000\"\n,,\nThe end")
    == [
      "3: Rent,\nMay 1.00",
      "5: 12\" pipe 2000.00",
      "6: It has no amount.",
      "7: It has too few cells.",
    ]
}

test "an amount that's split by its own comma isn't read as a smaller one" {
  expect lines("Date,Details,Amount,Balance\n1/2/2027,Rent,-1,200.00,\n1/2/2027,Tea,-1,")
    == ["2: It has more cells than the header.", "3: Tea 1.00"]
  expect lines("{header}1/2/2027,Tea,-1,\n1/2/2027,Jam,-2,") == ["2: Tea 1.00", "3: Jam 2.00"]
}

test "nor is it when every row ends with a comma, or it's the only row" {
  rent = "Date,Details,Amount,Balance\n01/02/2027,Rent,-1,200.00,\n"
  unusable = "2: The amount and the next cell could be one amount that's split at its comma."
  expect lines(rent) == [unusable]
  expect lines(rent + "02/02/2027,Coffee,-3.50,912.13,") == [unusable, "3: Coffee 3.50"]
}

test "a closing line doesn't spoil the rows that end with a comma" {
  rows = """
    01/02/2027,Tea,-4.00,
    02/02/2027,Jam,-3,
    03/02/2027,Rent,"-1,200.00",
    Closing balance 100.00
    """
  expect lines(header + rows)
    == ["2: Tea 4.00", "3: Jam 3.00", "4: Rent 1200.00", "5: It has too few cells."]
}

test "a file can have 1,000 rows and 1 MB, and no more" {
  row = "1/2/2027,Tea,-1\n"
  expect lines(header + row.repeat(1000) + "\n\n").size == 1000
  expect refusal(header + row.repeat(1001)) == "That file has over 1,000 rows."
  largest = (header + row).pad_end(1_000_000, fill: '\n')
  expect refusal(largest) == "accepted"
  expect refusal(largest + "\n") == "That file is over 1 MB."
}

test "any other file is refused with a reason" {
  expect refusal(concat([header, "1/2/2027,B", [0xe4], "ckerei,-1"])).contains("UTF-8")
  expect refusal("a\0,\0b\0,\0c\0\n\0").contains("UTF-8")
  for text in ["", "Date\tDetails\tAmount\n1/2/2027\tTea\t-1", "Date,Amount\n1/2/2027,-1"] {
    expect refusal(text).contains("commas or semicolons")
  }

  expect refusal("1/2/2027,Tea,-1\n2/2/2027,Jam,-2").contains("a header row")
  expect refusal(header).contains("no rows")
  expect refusal("{header}1/2/2027,Tea,-1\n2/2/2027,\"Jam,-2\n").starts_with("Line 3 ")
}

test "no file makes the reader panic" (pieces: List<u8>) {
  parts = [",", ";", "\"", "\n", "\r", "1/2/2027", "-1", ".", "é", " ", header]
  _ = lines(pieces.map(n => parts[Int(n) % parts.size]).join("")) catch _ { return }
}
