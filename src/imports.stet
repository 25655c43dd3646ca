// Importing a bank's statement as private purchases. Nothing here touches what a partner can see.
import calls
import server/backend { Now, Tx, User }
import ../share/bank { BankRow, Choices, FileRows }
import ../share/purchase { Category, Purchase }
import ./access
import ./ids
import ./imports_spec
import ./model/expense
import ./model/imported { Standing, fingerprint }
import ./model/private_purchase { PrivatePurchase }
import ./purchases
import ./state { State }

// How the user's last file was read.
export query last_choices(user: User, db: State) -> Choices? { access.import_choices(db, user) }

// allow(mass-assignment): the user sets every field of their Choices.
export mutation remember(user: User, edit db: State, choices: Choices) {
  db.import_choices.put(user.id, choices)
}

// Says what would become of each row.
export query preview(user: User, db: State, now: Now, rows: FileRows<BankRow>) -> List<Standing> {
  viewer = access.viewer(db, user)
  private = access.purchases(db, user).map(((_, own)) => own.purchase)
  shared = access.expenses(db, viewer)
  owned = private + expense.paid_by(viewer.side, shared)
  partners = expense.paid_by(viewer.side.other(), shared)
  counted = rows.map(row => (row, access.times_imported(db, user, row)))
  without_bad_dates(rows, imported.standings(counted, owned, partners), now)
}

fn without_bad_dates(
  rows: [BankRow],
  take standings: List<Standing>,
  now: Moment,
) -> List<Standing> {
  claim result.size == (old standings).size
  claim every i, it in result { it is :unusable(_) or it == (old standings)[i] }

  for i, row in rows {
    purchases.check_date(row.date, now) catch refusal { standings[i] = :unusable(refusal.message) }
  }

  standings
}

// `times_imported` is what the preview said.
pub data TickedRow { row: BankRow, category: Category, times_imported: Size }

export mutation confirm(user: User, edit db: State, edit tx: Tx, ticked: FileRows<TickedRow>) {
  _ = access.viewer(db, user)  // A price means nothing until a household gives it a currency.

  check_as_previewed(ticked, ticked.map(it => access.times_imported(db, user, it.row)), tx.now)
  for place, it in ticked {
    invariant tx.user_id == old tx.user_id
    invariant imports_spec.only_imports(old db, db, user)
    invariant imports_spec.adds_just(old db, db, tx.user_id, ticked[..place])
    invariant imports_spec.remembers_just(old db, db, user, ticked[..place])

    _ = add_row(user, edit db, edit tx, it, place)
  }
}

fn add_row(user: User, edit db: State, edit tx: Tx, ticked: TickedRow, place: ids.Place) -> Text {
  claim tx.user_id == old tx.user_id
  claim imports_spec.adds_one(old db, db, user, (tx.user_id, result), ticked)

  db.imported.put(
    (user.id, fingerprint(ticked.row)),
    access.times_imported(db, user, ticked.row) + 1,
  )
  BankRow { date, title, price } = ticked.row
  own = PrivatePurchase {
    purchase: Purchase { title, price, category: ticked.category, date },
    was_taken_back: false,
  }

  purchases.save_new(edit db, edit tx, own, place: place).id
}

// A count only ever goes up, so a preview can't be confirmed twice, by this tab or another.
fn check_as_previewed(ticked: [TickedRow], counts: [Size], now: Moment) {
  claim if succeeds {
    every i, it in ticked { counts[i] == it.times_imported }
  }

  for i, it in ticked {
    purchases.check_date(it.row.date, now)
    if counts[i] != it.times_imported {
      fail calls.invalid(
        "Nothing was added, because some of these rows have been imported in the meantime."
      ).with_code("already_imported")
    }
  }
}
