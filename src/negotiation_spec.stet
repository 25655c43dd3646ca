// Proves that each move on a purchase does what its caller asked for, which `State.rules` can't
// see. Nothing calls these functions. If their claims were on the mutations, the proof of the rules
// would go by those, and not by the code.
import calls { Seen }
import server/backend { Tx, User }
import ../share/money { Price }
import ../share/split { Split, divide, shares }
import ./access
import ./model/expense { Expense, Note }
import ./negotiation
import ./purchases { OwnPurchase }
import ./shared { Version }
import ./state { State, inside }

pub fn put_forward(
  user: User,
  edit db: State,
  edit tx: Tx,
  seen: Seen<OwnPurchase>,
  my_part: Split,
  note: Note,
) -> Text {
  // The rules say that purchases move unchanged. This says that just the one that was named does.
  claim if succeeds {
    db.purchases.differs_only_at((old db).purchases, (user.id, seen.value.id))
      and db.expenses.differs_only_at((old db).expenses, access.viewer(db, user).key(result))
  }

  claim if succeeds {
    inside(old db.purchases.row((user.id, seen.value.id)))?.purchase == seen.value.purchase
      and db.purchases.row((user.id, seen.value.id)) is none
      and saved_row(db, user, result)?.purchase == seen.value.purchase
  }

  claim if succeeds {
    saved_row(db, user, result) is some(saved) and gives_me(saved, my_part, is_buyer: true)
  }

  negotiation.put_forward(user, edit db, edit tx, seen, my_part, note)
}

pub fn take_back(user: User, edit db: State, edit tx: Tx, seen: Seen<Version>) {
  // Here too, the one purchase that moves is the one that was named.
  claim if succeeds {
    saved_row(old db, user, seen.value.id) is not none
      and saved_row(db, user, seen.value.id) is none
  }

  negotiation.take_back(user, edit db, edit tx, seen)
}

pub fn counter(
  user: User,
  edit db: State,
  edit tx: Tx,
  seen: Seen<Version>,
  my_part: Split,
  note: Note,
) {
  claim if succeeds {
    saved_row(db, user, seen.value.id) is some(saved)
      and gives_me(saved, my_part, is_buyer: saved.buyer == access.viewer(db, user).side)
  }

  // It's taken out of the figure just when the page, asking at that moment, is told to warn.
  claim if succeeds {
    shared.is_open_to_question(user, old db, old tx.now, seen.value.id)
      == (saved_row(old db, user, seen.value.id)?.agreed is not none
        and saved_row(db, user, seen.value.id)?.agreed is none)
  }

  negotiation.counter(user, edit db, edit tx, seen, my_part, note)
}

pub fn accept(user: User, edit db: State, edit tx: Tx, seen: Seen<Version>) {
  // What's agreed is the offer that was on the screen, since a later move would add a step.
  claim if succeeds {
    saved_row(old db, user, seen.value.id) is some(was)
      and was.steps.size == seen.value.step_count
      and was.offer is some(offer)
      and saved_row(db, user, seen.value.id)?.agreed?.split == offer.split
  }

  negotiation.accept(user, edit db, edit tx, seen)
}

// The purchase that has this id in the user's household.
spec fn saved_row(db: State, user: User, id: Text) -> Expense? {
  (household_id, _) = try db.households.find(it => it.partner, user.id)
  inside(db.expenses.row((household_id, id)))
}

// Whether the split that's on the table gives the user the share that their dialog showed them.
spec fn gives_me(saved: Expense, my_part: Split, is_buyer: Bool) -> Bool {
  part = (saved.offer?.split else saved.agreed?.split) else return false
  comes_to(saved.purchase.price, part, my_part, is_buyer)
}

pub spec fn comes_to(price: Price, buyers_part: Split, my_part: Split, is_buyer: Bool) -> Bool {
  opaque

  saved = shares(price, buyers_part)
  divide(price, my_part, is_buyer).mine == if is_buyer { saved.buyer } else { saved.partner }
}
