// Proves that each yes is to the person and currency that were shown, which `State.rules` can't
// see. Nothing calls these functions.
import calls { Seen }
import server/backend { Tx, User }
import ./pairing { Acceptance, ReceivedInvitation }
import ./state { State }

pub fn accept(user: User, edit db: State, edit tx: Tx, seen: Seen<ReceivedInvitation>) {
  claim if succeeds {
    every sender_id: Text {
      db.invitations.row(sender_id) == (old db).invitations.row(sender_id)
        or (db.people.row(sender_id)?.email == seen.value.email
          and db.invitations.row(sender_id)?.currency == seen.value.currency)
    }
  }

  pairing.accept(user, edit db, edit tx, seen)
}

pub fn confirm(user: User, edit db: State, edit tx: Tx, seen: Seen<Acceptance>) {
  claim if succeeds {
    every id: Text {
      db.households.row(id) == (old db).households.row(id)
        or (db.households.row(id) is some(home)
          and db.people.row(home.second)?.email == seen.value.email
          and db.people.row(home.second)?.name == seen.value.name
          and home.currency == seen.value.currency)
    }
  }

  pairing.confirm(user, edit db, edit tx, seen)
}
