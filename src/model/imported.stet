// Which rows of a bank's file are new, and how each starts in the preview.
import codec
import sha256
import unicode
import ../../share/bank { BankRow }
import ../../share/purchase { Category, Purchase, Title }
import ./lookalikes { Lookalikes, names_one }

// Rows that have the same date, amount and description have the same fingerprint. It's a hash, so
// that the description of a deleted purchase isn't kept.
pub fn fingerprint(row: BankRow) -> Text {
  codec.hex(sha256.sha256("{row.date} {row.price} {row.title}"))
}

// Names a purchase that has a row's date and price. If it's a partner's, that's a possible repeat.
pub type Lookalike = mine(Title) | partners(Title)

// `times_imported` counts the rows just like this one that have been imported.
pub data NewRow { category: Category, lookalike: Lookalike?, times_imported: Size }

pub type Standing = new(NewRow) | already_imported | unusable(reason: Text)

// Each row comes with how many like it have been imported. `owned` is all that the user has bought,
// and `partners` is all that their partner has put forward.
pub fn standings(
  rows: [(BankRow, Size)],
  owned: [Purchase],
  partners: [Purchase],
) -> List<Standing> {
  claim result.size == rows.size

  // Of identical rows, as many as have been imported come first, and the rest are new.
  claim every i, standing in result { is_counted(rows[..i], rows[i], standing) }
  claim every i, standing in result {
    if standing is :new(fresh) { is_like(rows[i].0, fresh.lookalike, owned, partners) }
  }

  by_date = owned.sorted_by(it => it.date)
  categories = Map.of(by_date, it => (ignoring_case(it.title), it.category))
  (among_owned, among_partners) = (Lookalikes.among(by_date), Lookalikes.among(partners))

  var seen = Map<BankRow, Int>(), found = List<Standing>()
  for at, counted in rows {
    invariant every like: BankRow {
      (seen.get(like) else 0) == rows[..at].count(it => it.0 == like)
    }

    invariant found.size == at
      and every i, standing in found { is_counted(rows[..i], rows[i], standing) }
    invariant every i, standing in found {
      if standing is :new(fresh) { is_like(rows[i].0, fresh.lookalike, owned, partners) }
    }

    (row, times_imported) = counted
    seen.get_or_insert(row, 0) += 1
    found.push(
      if seen[row] <= times_imported {
        :already_imported
      } else {
        :new(NewRow {
          category: categories.get(ignoring_case(row.title)) else :other,
          lookalike: lookalike(row, among_owned, among_partners),
          times_imported,
        })
      }
    )
  }

  found
}

fn lookalike(row: BankRow, owned: Lookalikes, partners: Lookalikes) -> Lookalike? {
  if owned.title_of(row.date, row.price) is some(title) { return Lookalike.mine(title) }
  Lookalike.partners(try partners.title_of(row.date, row.price))
}

// The user's own purchase is named if there is one, and otherwise their partner's.
spec fn is_like(row: BankRow, named: Lookalike?, owned: [Purchase], partners: [Purchase]) -> Bool {
  BankRow { date, price, .. } = row
  match named {
    some(:mine(title)) => names_one(title, owned, date, price)
    some(:partners(title)) =>
      names_one(none, owned, date, price) and names_one(title, partners, date, price)
    none => names_one(none, owned, date, price) and names_one(none, partners, date, price)
  }
}

spec fn is_counted(
  earlier: [(BankRow, Size)],
  counted: (BankRow, Size),
  standing: Standing,
) -> Bool {
  (row, times_imported) = counted
  if earlier.count(it => it.0 == row) < times_imported { return standing is :already_imported }
  standing is :new(fresh) and fresh.times_imported == times_imported
}

// A typed description isn't trimmed, and a phone's keyboard often leaves a space after it.
fn ignoring_case(title: Str) -> Text { unicode.nfc(unicode.fold_full(unicode.trim(title))) }
