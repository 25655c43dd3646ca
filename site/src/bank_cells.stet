// Reads the description, date and amount in a row of a bank's file.
import time
import unicode
import ../../share/bank { BankRow, DateOrder, DecimalMark, Formats }
import ../../share/money { Money, Price }
import ../../share/purchase { Title }

pub type Reading = spending(BankRow) | not_spending(reason: Text) | unusable(reason: Text)

pub fn read_row(date_cell: Str, description: Str, amount_cell: Str, formats: Formats) -> Reading {
  if unicode.trim(amount_cell).is_empty() { return :not_spending("It has no amount.") }
  (is_negative, digits) = signed_digits(amount_cell, formats.mark)
    else return :unusable("The amount isn't a number with a decimal {formats.mark.name}.")
  if digits.bytes.all(c => c is '0' | '.') { return :not_spending("The amount is zero.") }
  if is_negative != (formats.sign is :negative) { return :not_spending("It's money in.") }

  price = exact_price(digits)
    else return :unusable("The amount must be from 0.01 to 1,000,000, with up to two decimals.")
  date = read_date(date_cell, formats.order) else return :unusable(
    "The date isn't a real one with the {formats.order.label.lower_ascii()} and a four-digit year."
  )
  title = Title.of(clipped(description)) else return :unusable("It has no description.")
  :spending(BankRow { date, title, price })
}

pub fn clipped(cell: Str) -> Text {
  var kept = ""
  for letter in unicode.trim(cell).chars {
    if kept.char_count() == 80 { break }
    kept.push_char(letter)
  }

  unicode.trim(kept)
}

pub fn read_date(cell: Str, order: DateOrder) -> time.Date? {
  [first, second, third] = cell
      .replace("/", "-")
      .replace(".", "-")
      .split('-')
      .list()
      .map(it => Text(unicode.trim(it)))
    else return none
  (year, month, day) = match order {
    :year_first => (first, second, third)
    :month_first => (third, first, second)
    :day_first => (third, second, first)
  }

  if year.size != 4 or month.size > 2 or day.size > 2 { return none }
  time.Date.of(try year.parse_digits(10), try month.parse_digits(10), try day.parse_digits(10))
}

// Whether this is written as an amount is, whatever its size or sign.
pub fn is_amount(text: Str, mark: DecimalMark) -> Bool { signed_digits(text, mark) is not none }

fn exact_price(digits: Str) -> Price? { Price.of(try Money.read(digits)) }

// Returns whether an amount is negative, and its digits with a decimal point and no separators.
fn signed_digits(cell: Str, mark: DecimalMark) -> (Bool, Text)? {
  text = unicode.trim(cell).replace("\u{2212}", "-")
  unsigned = unicode.trim((text.strip_prefix("-") else text.strip_prefix("+")) else text)
  (whole, fraction) = if mark is :point { unsigned.cut('.') } else { unsigned.cut(',') }
  if fraction is some(decimals) and not is_digits(decimals) { return none }
  units = if whole.is_empty() and fraction is not none {
    "0"
  } else {
    try without_separators(whole)
  }

  (text.starts_with("-"), "{units}.{fraction else "0"}")
}

const separators = [",", ".", " ", "\u{a0}", "\u{202f}", "'", "’"]

// A separator has to be where one belongs. Otherwise 3,50 would be read as 350 by someone who chose
// the wrong decimal mark. In India, the groups before the last have two digits.
fn without_separators(whole: Str) -> Text? {
  if is_digits(whole) { return Text(whole) }
  groups = whole.split_text(try separators.first_where(it => whole.contains(it))).list()
  (first, middle, last) = (groups[0], groups[1..groups.size - 1], groups[groups.size - 1])
  is_grouped = groups.all(is_digits)
    and first.size <= 3
    and not first.starts_with("0")
    and (middle.all(it => it.size == 3) or middle.all(it => it.size == 2))
    and last.size == 3
  if is_grouped { groups.join("") } else { none }
}

fn is_digits(text: Str) -> Bool { not text.is_empty() and text.bytes.all(c => c.is_digit()) }
