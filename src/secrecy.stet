// Proves that no screen gives away a private purchase. Nothing calls these functions.
import time { YearMonth }
import server/backend { User }
import server/private_rows { Private }
import server/store
import ../share/purchase { Purchase }
import ./agenda
import ./months
import ./pairing
import ./shared
import ./standing_rules
import ./state { State }

// Replace everybody's private purchases with any others, and each of these queries gives the same
// answer or the same refusal. They're all the queries but `purchases.list`, so add a new one here.
pub fn hides_private_purchases(
  edit db: State,
  take others: store.Table<(Text, Text), Private<Purchase>>,
  user: User,
  id: Text,
  month: YearMonth,
) -> ProofOnly<Bool> fails nothing {
  claim result

  before = (
    outcome(() => agenda.current(user, db)),
    outcome(() => months.statement(user, db, month)),
    outcome(() => months.unsettled(user, db)),
    outcome(() => pairing.home(user, db)),
    outcome(() => pairing.progress(user, db)),
    outcome(() => shared.one(user, db, id)),
    outcome(() => standing_rules.list(user, db)),
  )

  db.purchases = others
  after = (
    outcome(() => agenda.current(user, db)),
    outcome(() => months.statement(user, db, month)),
    outcome(() => months.unsettled(user, db)),
    outcome(() => pairing.home(user, db)),
    outcome(() => pairing.progress(user, db)),
    outcome(() => shared.one(user, db, id)),
    outcome(() => standing_rules.list(user, db)),
  )

  proof_only(identical(before, after))
}

type Outcome<T, E> = replied(T) | refused(E)

fn outcome<T, E>(query: fn() -> T fails E) -> Outcome<T, E> {
  :replied(query() catch failure { return :refused(failure) })
}
