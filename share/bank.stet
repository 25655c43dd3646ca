// What's read from a bank's file, and the choices that say how to read it. The page reads the file,
// so its other columns, such as a balance, never reach the server.
import json { Json }
import time
import ./money { Price }
import ./purchase { Title }

pub const max_file_rows = 1000

pub type FileRows<T> = List<T> where it.size <= max_file_rows, "A file can have up to 1,000 rows."

// A row that's spending.
pub data BankRow { date: time.Date, title: Title, price: Price }

pub table DateOrder | label: Str {
  year_first        | "Year first"
  month_first       | "Month first"
  day_first         | "Day first"
}

pub table DecimalMark | label: Str {
  point               | "Point (1.50)"
  comma               | "Comma (1,50)"
}

pub table SpendingSign | label: Str {
  negative             | "Negative"
  positive             | "Positive"
}

pub data Formats { order: DateOrder, mark: DecimalMark, sign: SpendingSign }

pub type Heading = Text where it.char_count() <= 80

// `position` tells apart two columns that have the same heading.
pub data Column { heading: Heading, position: Size }

pub data Choices { date: Column, description: Column, amount: Column, formats: Formats }

// The person chooses every field, so the page may send these whole. Their owner is in their key.
pub Choices is Json
