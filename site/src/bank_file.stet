// Splits a bank's CSV file into its header and its rows.
import csv
import ../../share/bank { DateOrder, DecimalMark, Formats, max_file_rows }
import ./bank_cells { Reading, clipped, is_amount, read_date, read_row }

pub const max_file_bytes = 1_000_000

// Why a whole file is refused.
pub data Refusal { reason: Text }

pub data FileRow { line: Int, cells: List<Text> }

// The rows have their cells as they were written. `closing` is the separator that adds a blank one
// to each, if the file has such a thing.
pub data BankFile { headings: List<Text>, rows: List<FileRow>, closing: csv.Separator? }

// Where the three cells that matter are in a row.
pub data Positions { date: Size, description: Size, amount: Size }

// ## Reading a file

pub fn BankFile.read(bytes: [u8]) -> BankFile fails Refusal {
  text = decoded(bytes)
  separator = find_separator(text) else fail Refusal {
    reason: "That file must start with a header of three or more columns, with commas or semicolons between them.",
  }

  var rows = read_rows(text, separator, max_file_rows + 2) catch problem {
    fail Refusal {
      reason: "Line {problem.line} of that file isn't valid CSV: {problem.kind.message()}.",
    }
  }

  header = rows.remove(0).cells
  check_layout(header, rows)
  closing = if ends_each_row(header.size, rows) { some(separator) } else { none }
  BankFile { headings: header.map(clipped), rows, closing }
}

pub fn check_size(byte_count: Int) {
  if byte_count > max_file_bytes { fail Refusal { reason: "That file is over 1 MB." } }
}

fn decoded(bytes: [u8]) -> Str {
  check_size(bytes.size)

  // UTF-16 would pass for UTF-8, but for its zeros.
  if bytes.utf8() is some(text) and not text.has('\0') { return text }
  fail Refusal { reason: "That file isn't text in UTF-8." }
}

fn check_layout(header: [Text], rows: [FileRow]) {
  if header.any(cell => DateOrder.all.any(order => read_date(cell, order) is not none)) {
    fail Refusal { reason: "That file must start with a header row that names its columns." }
  }

  if rows.is_empty() {
    fail Refusal { reason: "That file has no rows under its header." }
  }

  if rows.size > max_file_rows { fail Refusal { reason: "That file has over 1,000 rows." } }
}

fn find_separator(text: Str) -> csv.Separator? {
  allowed: List<csv.Separator> = [',', ';']
  fitting = allowed.filter(separator => {
    header = read_rows(text, separator, 1) catch _ { return false }
    header.any(row => row.cells.size >= 3)
  })

  if fitting.size > 1 and csv.guess_separator(text) == ';' { ';' } else { fitting.first() }
}

fn read_rows(text: Str, separator: csv.Separator, limit: Int) -> List<FileRow> {
  repaired =
    csv.repair(text, separator, csv.Leniency { quotes: :allow_bare, trim_around_quotes: true })
  var reader = csv.reader(repaired, separator), rows = List<FileRow>()
  while rows.size < limit and reader.next() {
    rows.push(FileRow { line: reader.line, cells: reader.row })
  }

  rows
}

// ## Reading a row

pub fn BankFile.reading(self, row: FileRow, at: Positions, formats: Formats) -> Reading {
  cells = row.cells[..@cell_count(row)]

  // An unquoted 1,200.00 is two cells, and mustn't be read as 1.
  if cells.size > @headings.size { return :unusable("It has more cells than the header.") }
  if cells.size <= max(at.date, max(at.description, at.amount)) {
    return :unusable("It has too few cells.")
  }

  if @may_hide_split(cells, at.amount, formats.mark) {
    return :unusable("The amount and the next cell could be one amount that's split at its comma.")
  }

  read_row(cells[at.date], cells[at.description], cells[at.amount], formats)
}

// ## A closing separator
// Some banks end every row but the header with a separator, which adds a blank cell.

// They may also add a short line for a total, so that has no say.
fn ends_each_row(column_count: Int, rows: [FileRow]) -> Bool {
  full = rows.filter(row => row.cells.size >= column_count)
  not full.is_empty() and full.all(row => row.cells.size > column_count and row.cells.last() == "")
}

// This leaves out that blank cell.
fn BankFile.cell_count(self, row: FileRow) -> Int {
  is_closed = @closing is not none and row.cells.size > @headings.size
  if is_closed { row.cells.size - 1 } else { row.cells.size }
}

// What was left out may really have been a blank last column, which a split amount had pushed
// along.
fn BankFile.may_hide_split(self, cells: [Text], amount_at: Size, mark: DecimalMark) -> Bool {
  @closing is some(separator)
    and cells.get(amount_at + 1) is some(next)
    and is_amount("{cells[amount_at]}{Char(separator)}{next}", mark)
}
