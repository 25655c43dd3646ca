// Splits a bank's CSV file into its header and its rows.
import csv
import ../../share/bank { DateOrder, Formats, max_file_rows }
import ./bank_cells { Reading, clipped, is_amount, read_date, read_row }

pub const max_file_bytes = 1_000_000

// Why a whole file is refused.
pub data Refusal { reason: Text }

pub data FileRow { line: Int, cells: List<Text> }

// `row_ending` is the separator that was dropped from the end of each row, if one was.
pub data BankFile { headings: List<Text>, rows: List<FileRow>, row_ending: csv.Separator? }

// Where the three cells that matter are in a row.
pub data Positions { date: Size, description: Size, amount: Size }

pub fn check_size(byte_count: Int) {
  if byte_count > max_file_bytes { fail Refusal { reason: "That file is over 1 MB." } }
}

pub fn BankFile.read(bytes: [u8]) -> BankFile fails Refusal {
  check_size(bytes.size)
  text = bytes.utf8() else fail not_text()
  if text.has('\0') { fail not_text() }  // UTF-16 would otherwise pass.

  separator = find_separator(text) else fail Refusal {
    reason: "That file must start with a header of three or more columns, with commas or semicolons between them.",
  }

  var rows = read_rows(text, separator, max_file_rows + 2) catch problem {
    fail Refusal {
      reason: "Line {problem.line} of that file isn't valid CSV: {problem.kind.message()}.",
    }
  }

  header = rows.remove(0).cells
  if header.any(cell => DateOrder.all.any(order => read_date(cell, order) is not none)) {
    fail Refusal { reason: "That file must start with a header row that names its columns." }
  }

  if rows.is_empty() {
    fail Refusal { reason: "That file has no rows under its header." }
  }

  if rows.size > max_file_rows { fail Refusal { reason: "That file has over 1,000 rows." } }

  // Some banks end every row but the header with a separator, and add a short line for a total.
  full = rows.filter(row => row.cells.size >= header.size)
  has_ending =
    not full.is_empty() and full.all(row => row.cells.size > header.size and row.cells.last() == "")
  for edit row in rows {
    if has_ending and row.cells.size > header.size { _ = row.cells.pop() }
  }

  BankFile {
    headings: header.map(clipped),
    rows,
    row_ending: if has_ending { separator } else { none },
  }
}

fn not_text() -> Refusal { Refusal { reason: "That file isn't text in UTF-8." } }

fn find_separator(text: Str) -> csv.Separator? {
  allowed: List<csv.Separator> = [',', ';']
  fitting = allowed.filter(separator => {
    header = read_rows(text, separator, 1) catch _ { return false }
    header.any(row => row.cells.size >= 3)
  })

  if fitting.size > 1 and csv.guess_separator(text) == ';' { ';' } else { fitting.first() }
}

fn read_rows(text: Str, separator: csv.Separator, limit: Int) -> List<FileRow> {
  repaired =
    csv.repair(text, separator, csv.Leniency { quotes: :allow_bare, trim_around_quotes: true })
  var reader = csv.reader(repaired, separator), rows = List<FileRow>()
  while rows.size < limit and reader.next() {
    rows.push(FileRow { line: reader.line, cells: reader.row })
  }

  rows
}

pub fn BankFile.reading(self, row: FileRow, at: Positions, formats: Formats) -> Reading {
  // An unquoted 1,200.00 is two cells, and mustn't be read as 1.
  if row.cells.size > @headings.size { return :unusable("It has more cells than the header.") }
  if row.cells.size <= max(at.date, max(at.description, at.amount)) {
    return :unusable("It has too few cells.")
  }

  // What was dropped may have been a blank last cell, which a split amount had pushed along.
  if @row_ending is some(separator)
      and row.cells.get(at.amount + 1) is some(next)
      and is_amount("{row.cells[at.amount]}{Char(separator)}{next}", formats.mark) {
    return :unusable("The amount and the next cell could be one amount that's split at its comma.")
  }

  read_row(row.cells[at.date], row.cells[at.description], row.cells[at.amount], formats)
}
