// Acting on several purchases at once. Each mutation here makes the single move for each in turn,
// within one change, so if any is refused then none is saved.
import calls { CallError, Seen }
import server/backend { User }
import ../share/ticked { Ticked }
import ./purchases { OwnPurchase }
import ./state { State }

// allow(mass-assignment): `listed` is only compared.
export mutation delete(user: User, edit db: State, listed: Ticked<OwnPurchase>) {
  for own in listed {
    purchases.delete(user, edit db, Seen.of(own)) catch _ {
      fail stale("Nothing was deleted", own.purchase.title, "edited, deleted or put forward")
    }
  }
}

// `title` is the one that the caller sent, so this tells them nothing of what it has become.
fn stale(outcome: Str, title: Str, changes: Str) -> CallError {
  calls.invalid("{outcome}, because “{title}” has been {changes} since it was listed.")
}
