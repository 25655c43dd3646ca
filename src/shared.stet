// The purchases that have been put forward, as one partner sees them.
import server/backend { Now, User }
import ../share/purchase { Purchase }
import ../share/split { Division, Split, divide, shares }
import ./access
import ./model/expense { Expense, Move }
import ./model/household { Side }
import ./state { State }

// An answer names the version that it's for. Every move adds a step, so none comes twice.
pub data Version { id: Text, step_count: Int }

pub fn Version.new(id: Str, saved: Expense) -> Version {
  Version { id, step_count: saved.steps.size }
}

pub data Turn { is_mine: Bool, move: Move, division: Division, note: Text, at: Moment }

pub data OpenOffer { is_mine: Bool, division: Division, note: Text }

pub data SharedPurchase {
  version: Version,
  purchase: Purchase,
  is_mine: Bool,
  agreed: Division?,
  is_by_rule: Bool,
  offer: OpenOffer?,
  conversation: List<Turn>,
}

export query one(user: User, db: State, id: Text) -> SharedPurchase {
  viewer = access.viewer(db, user)
  SharedPurchase(id, access.expense(db, viewer, id), viewer.side)
}

// Whether a proposal by this user would take this purchase out of the figure.
export query is_open_to_question(user: User, db: State, now: Now, id: Text) -> Bool {
  viewer = access.viewer(db, user)
  access.expense(db, viewer, id).open_to_question_until(viewer.side, now) is not none
}

pub fn SharedPurchase.new(id: Str, saved: Expense, side: Side) -> SharedPurchase {
  conversation = saved.steps.map(step => Turn {
    is_mine: step.by == side,
    move: step.move,
    division: division_for(side, saved, step.split),
    note: step.note,
    at: step.at,
  })

  SharedPurchase {
    version: Version(id, saved),
    purchase: saved.purchase,
    is_mine: saved.buyer == side,
    agreed: saved.agreed.map(agreed => division_for(side, saved, agreed.split)),
    is_by_rule: saved.is_settled_by_rule(),
    offer: saved.offer.map(offer => OpenOffer {
      is_mine: offer.by == side,
      division: division_for(side, saved, offer.split),
      note: saved.steps.last()?.note else "",
    }),
    conversation,
  }
}

pub fn division_for(side: Side, saved: Expense, buyers_part: Split) -> Division {
  claim result.mine + result.theirs == saved.purchase.price

  // Both partners are shown the share that the month's figure counts.
  claim shares(saved.purchase.price, buyers_part).partner
    == if saved.buyer == side { result.theirs } else { result.mine }

  (price, is_buyer) = (saved.purchase.price, saved.buyer == side)
  divide(price, if is_buyer { buyers_part } else { buyers_part.rest(price) }, is_buyer)
}
