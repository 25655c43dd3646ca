const usual = Formats { order: :day_first, mark: :point, sign: :negative }

fn in_words(reading: Reading) -> Text {
  match reading {
    :spending(row) => "{row.date} {row.title} {row.price}"
    :not_spending(_) => "not spending"
    :unusable(reason) => reason
  }
}

fn amount(cell: Str, mark: DecimalMark = :point) -> Text {
  match read_row("03/02/2027", "Shop", cell, Formats { ..usual, mark }) {
    :spending(row) => "{row.price}"
    :not_spending(_) => "not spending"
    :unusable(reason) => if reason.starts_with("The amount") { "unusable" } else { reason }
  }
}

test "one row is read in whichever way is chosen" {
  german = Formats { order: :day_first, mark: :comma, sign: :positive }
  readings = [
    german,
    Formats { ..german, order: :month_first },
    Formats { ..german, sign: :negative },
  ].map(formats => in_words(read_row("01.02.2027", " Bäckerei ", "1.234,50", formats)))
  expect readings == ["2027-02-01 Bäckerei 1234.50", "2027-01-02 Bäckerei 1234.50", "not spending"]
}

test "an amount may have thousands separators, and is never rounded" {
  for cell in [
    "-123456.5",
    " - 123,456.50 ",
    "−123 456.500",
    "-123'456.50",
    "-1,23,456.50",
    "-123\u{202f}456.50",
  ] {
    expect amount(cell) == "123456.50"
  }

  expect ["-.01", "-7", "-1,000,000"].map(cell => amount(cell)) == ["0.01", "7.00", "1000000.00"]
  for cell in ["-1.005", "-0.001", "-1,000,000.01", "-{"9".repeat(40)}"] {
    expect amount(cell) == "unusable"
  }
}

test "what may be another amount, or none, is unusable" {
  for cell in [
    "-3,50", "-0,500", "-1234,567", "-1,2,345", "-1.234,50", "-1,000 000", "-1,", "-1e2", "--1",
    "-", "-.", "(5)", "5-", "$5",
  ] {
    expect amount(cell) == "unusable"
  }

  expect amount("-3.50", mark: :comma) == "unusable"
}

test "money in, zero and a blank aren't spending, whatever else the row has" {
  for cell in ["2,000.00", "+5", "5,000,000.00", "0", "-0.00", "", " \u{a0}"] {
    expect in_words(read_row("Total", "", cell, usual)) == "not spending"
  }
}

test "any price reads back, however it's grouped" (price: Price) {
  (mark, point, separator) = each(
    (DecimalMark.point, ".", ","),
    (DecimalMark.point, ".", ""),
    (DecimalMark.comma, ",", "."),
    (DecimalMark.comma, ",", " "),
  )
  cell = "-{(price.units / 100).with_commas().replace(",", separator)}{point}{(price.units % 100).zero_pad(2)}"
  expect amount(cell, mark: mark) == "{price}"
}

test "a date has to be real, and have a year of four digits" {
  leap_day = time.Date.of(2024, 2, 29)
  expect read_date("2024-02-29", :year_first) == leap_day
  expect read_date(" 2/29/2024", :month_first) == leap_day
  expect read_date("29. 2. 2024", :day_first) == leap_day
  for cell in [
    "30/02/2027", "29/02/2027", "03/02/27", "2027-02-03", "03/13/2027", "3/2", "3/2/2027/1",
    "+3/2/2027", "",
  ] {
    expect read_date(cell, :day_first) is none
  }
}

test "a description is trimmed, and cut to 80 characters" {
  expect clipped("\u{a0} {"😀".repeat(81)}") == "😀".repeat(80)
  expect in_words(read_row("03/02/2027", " \u{a0}", "-1", usual)) == "It has no description."
}
