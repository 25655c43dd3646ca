// Which rows of a bank's file are new, and how each starts in the preview.
import codec
import sha256
import unicode
import ../../share/bank { BankRow }
import ../../share/purchase { Category, Purchase, Title }

// Rows that have the same date, amount and description have the same fingerprint. It's a hash, so
// that the description of a deleted purchase isn't kept.
pub fn fingerprint(row: BankRow) -> Text {
  codec.hex(sha256.sha256("{row.date} {row.price} {row.title}"))
}

// `lookalike` names a purchase that has this row's date and price. `times_imported` counts the rows
// just like it that have been imported.
pub data NewRow { category: Category, lookalike: Title?, times_imported: Size }

pub type Standing = new(NewRow) | already_imported | unusable(reason: Text)

// Each row comes with how many like it have been imported. `owned` is all that the user has bought.
pub fn standings(rows: [(BankRow, Size)], owned: [Purchase]) -> List<Standing> {
  by_date = owned.sorted_by(it => it.date)
  categories = Map.of(by_date, it => (ignoring_case(it.title), it.category))
  lookalikes = Map.of(by_date, it => ((it.date, it.price.units), copy it.title))

  var seen = Map<BankRow, Int>(), found = List<Standing>()
  for (row, times_imported) in rows {
    seen.get_or_insert(row, 0) += 1
    found.push(
      if seen[row] <= times_imported {
        :already_imported
      } else {
        :new(NewRow {
          category: categories.get(ignoring_case(row.title)) else :other,
          lookalike: lookalikes.get((row.date, row.price.units)),
          times_imported,
        })
      }
    )
  }

  found
}

// A typed description isn't trimmed, and a phone's keyboard often leaves a space after it.
fn ignoring_case(title: Str) -> Text { unicode.nfc(unicode.fold_full(unicode.trim(title))) }
