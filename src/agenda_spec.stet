// Proves that the sender of a repayment that didn't arrive is told so, on their first screen.
// Nothing calls this function.
import server/backend { User }
import ./access
import ./agenda { Agenda }
import ./state { State }

pub fn current(user: User, db: State) -> Agenda {
  claim if succeeds {
    every (id, saved) in access.repayments(db, access.viewer(db, user)) {
      if saved.arrival is :missing and saved.sender == access.viewer(db, user).side {
        any shown in result.repayments_for_me {
          shown.id == id and shown.amount == saved.amount and shown.arrival is :missing
        }
      }
    }
  }

  agenda.current(user, db)
}
