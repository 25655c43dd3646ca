// Warns of purchases that both partners may have entered. One is a possible repeat if the partner
// who didn't pay for it has put forward a lookalike, and its mark names that. No move asks about
// this.
import server/backend { User }
import ../share/purchase { Title }
import ./access
import ./model/expense { Expense }
import ./model/household { Side }
import ./model/lookalikes { Lookalikes, names_one }
import ./state { State }

// The lookalike's description for each possible repeat in the user's private list, by its id. These
// aren't part of an OwnPurchase, since a move is refused if that has changed since it was shown.
export query marks(user: User, db: State) -> Map<Text, Title> {
  viewer = access.viewer(db, user)
  lookalikes = Lookalikes.among(expense.paid_by(viewer.side.other(), access.expenses(db, viewer)))
  marked = access.purchases(db, user)
    .filter_map(((id, own)) => (id, try lookalikes.title_of(own.purchase.date, own.purchase.price)))
  Map.of(marked, it => it)
}

// The same for each possible repeat among the offers that wait for the user.
export query offer_marks(user: User, db: State) -> Map<Text, Title> {
  viewer = access.viewer(db, user)
  marks_among(access.expenses(db, viewer), viewer.side)
}

fn marks_among(shared: [(Text, Expense)], side: Side) -> Map<Text, Title> {
  proved require shared.all_distinct(row => row.0)
  claim every (id, saved) in shared {
    if saved.offer?.by == side.other() {
      names_one(
        result.get(id),
        expense.paid_by(saved.buyer.other(), shared),
        saved.purchase.date,
        saved.purchase.price,
      )
    } else {
      result.get(id) is none
    }
  }

  claim every id, _ in result {
    any row in shared { row.0 == id }
  }

  own = Lookalikes.among(expense.paid_by(side, shared))
  partners = Lookalikes.among(expense.paid_by(side.other(), shared))
  marked = shared.filter_map(((id, saved)) => {
    if saved.offer?.by != side.other() { return none }
    lookalikes = if saved.buyer == side { partners } else { own }
    (id, try lookalikes.title_of(saved.purchase.date, saved.purchase.price))
  })

  Map.of(marked, it => it)
}
