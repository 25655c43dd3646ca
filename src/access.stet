// Who may see what. Queries and mutations get their rows from these functions, and don't test the
// user themselves.
import server/backend { User }
import server/private_rows { Private }
import ../share/purchase { Purchase }
import ./state { State }

// ## Private purchases

// This is the only way to look inside a private purchase.
pub fn read_own(user: User, stored: Private<Purchase>) -> Purchase? {
  claim (result is not none) == (stored.owner == user.id)

  stored.read(private_rows.read_as(user.id))
}

// The user's private purchases, each with its id.
pub fn purchases(db: State, user: User) -> List<(Text, Purchase)> {
  rows = db.purchases.all().under(user.id).to_list()
  rows.filter_map(((key, stored)) => (key.1, try read_own(user, stored)))
}
