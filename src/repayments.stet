// Settling up. The money moves outside the app, and the partners record that here.
import calls { Seen }
import server/backend { Now, Tx, User }
import ./access
import ./ids
import ./model/ledger { Repayment, Sum }
import ./months { MonthBalance, ShownRepayment }
import ./state { State }

// Whoever owes is the sender. It counts at once if it's the other partner who records it.
export mutation record(
  user: User,
  edit db: State,
  edit tx: Tx,
  seen: Seen<MonthBalance>,
  amount: Sum,
) {
  viewer = access.viewer(db, user)
  month = seen.value.month
  current = months.statement_for(db, viewer, month)
  seen.check_unchanged(MonthBalance { month, balance: current.balance })
  if current.repayments.any(it => it.arrival is :waiting) {
    fail calls.invalid("A repayment for this month is already waiting to be confirmed.")
  }

  if amount > current.balance.abs() {
    fail calls.invalid("That's more than is owed.", field: "amount")
  }

  is_owed = current.balance > 0
  sender = if is_owed { viewer.side.other() } else { viewer.side }
  repayment = Repayment {
    month,
    sender,
    amount,
    at: tx.now,
    arrival: if is_owed { :confirmed } else { :waiting },
    is_recorded_by_receiver: is_owed,
  }

  db.repayments.insert(viewer.key(ids.new(edit tx)), repayment)
}

export mutation confirm(user: User, edit db: State, id: Text) {
  viewer = access.viewer(db, user)
  saved = access.repayment(db, viewer, id)
  if saved.sender == viewer.side {
    fail calls.forbidden("Only your partner can say that it arrived.")
  }

  if saved.arrival is :missing {
    fail calls.invalid("You've said that this didn't arrive. If it has since, record it afresh.")
  }

  db.repayments.put(viewer.key(id), Repayment { ..saved, arrival: :confirmed })
}

export mutation report_missing(user: User, edit db: State, id: Text) {
  viewer = access.viewer(db, user)
  saved = access.repayment(db, viewer, id)
  if saved.sender == viewer.side {
    fail calls.forbidden("Only your partner can say that it didn't arrive.")
  }

  if saved.arrival is :confirmed { fail calls.invalid("You've already said that this arrived.") }
  db.repayments.put(viewer.key(id), Repayment { ..saved, arrival: :missing })
}

// The ids of the repayments that the user recorded as received, and can still remove.
export query undoable(user: User, db: State, now: Now) -> List<Text> {
  viewer = access.viewer(db, user)
  access.repayments(db, viewer)
    .filter(((_, saved)) => saved.can_be_undone_by(viewer.side, now))
    .map(row => row.0)
}

export mutation remove(user: User, edit db: State, now: Now, seen: Seen<ShownRepayment>) {
  viewer = access.viewer(db, user)
  id = seen.value.id
  saved = access.repayment(db, viewer, id)
  seen.check_unchanged(ShownRepayment(id, saved, viewer.side))
  if saved.sender != viewer.side and not saved.can_be_undone_by(viewer.side, now) {
    fail calls.forbidden("Your partner sent this, so only they can remove it.")
  }

  db.repayments.remove(viewer.key(id))
}
