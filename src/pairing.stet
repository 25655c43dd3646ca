// How two people set up a household: one names the other's email address, the other accepts, and
// the first confirms that it's the right person.
import calls { Seen }
import server/backend { Tx, User }
import ../share/money { Currency }
import ./access
import ./ids
import ./model/household { Household, Invitation, Person }
import ./model/mailbox
import ./state { State }

// What every screen needs to know about the user's household.
pub data Home { my_name: Text, partner_name: Text, currency: Currency }

pub data ReceivedInvitation {
  key sender_id: Text,
  name: Text,
  email: Text,
  currency: Currency,
  is_accepted: Bool,
}

fn ReceivedInvitation.new(
  sender_id: Str,
  sender: Person,
  invitation: Invitation,
  user_id: Str,
) -> ReceivedInvitation {
  ReceivedInvitation {
    sender_id,
    name: sender.name,
    email: sender.email,
    currency: invitation.currency,
    is_accepted: invitation.accepted_by == user_id,
  }
}

// Who has accepted the user's invitation, and in which currency.
pub data Acceptance { name: Text, email: Text, currency: Currency }

fn Acceptance.new(person: Person, invitation: Invitation) -> Acceptance {
  Acceptance { name: person.name, email: person.email, currency: invitation.currency }
}

// `invited` is the address that the user is waiting for.
pub data Progress {
  is_paired: Bool,
  my_email: Text,
  invited: Text?,
  acceptance: Acceptance?,
  received: List<ReceivedInvitation>,
}

export query home(user: User, db: State) -> Home {
  viewer = access.viewer(db, user)
  Home {
    my_name: access.own_profile(db, user).name,
    partner_name: access.partner_name(db, viewer),
    currency: viewer.household.currency,
  }
}

export query progress(user: User, db: State) -> Progress {
  Progress {
    is_paired: db.is_paired(user.id),
    my_email: access.own_profile(db, user).email,
    invited: access.sent_invitation(db, user)?.email,
    acceptance: access.accepted_invitation(db, user.id)
      .map(((_, person, invitation)) => Acceptance(person, invitation)),
    received: received(db, user),
  }
}

fn received(db: State, user: User) -> List<ReceivedInvitation> {
  access.received_invitations(db, user).map(((sender_id, sender, invitation)) => {
    ReceivedInvitation(sender_id, sender, invitation, user.id)
  })
}

// This replaces any earlier invitation, even an accepted one. It doesn't tell whether the address
// has an account.
export mutation invite(user: User, edit db: State, edit tx: Tx, address: Text, currency: Currency) {
  check_unpaired(db, user)
  invitation = Invitation { email: address.trim().lower_ascii(), currency }
  mailbox.check_can_join(invitation.email, field: "address")
  if invitation.is_for(access.own_profile(db, user)) {
    fail calls.invalid("That's your own address. Enter your partner's.", field: "address")
  }

  db.invitations.put(tx.user_id, invitation)
}

export mutation withdraw(user: User, edit db: State, edit tx: Tx) {
  check_unpaired(db, user)
  db.invitations.remove(tx.user_id)
}

export mutation accept(user: User, edit db: State, edit tx: Tx, seen: Seen<ReceivedInvitation>) {
  check_unpaired(db, user)
  sender_id = seen.value.sender_id
  (sender, invitation) = access.received_invitation(db, tx.user_id, sender_id)
  seen.check_unchanged(ReceivedInvitation(sender_id, sender, invitation, tx.user_id))
  db.invitations.put(sender_id, invitation.accepted(tx.user_id))
}

export mutation confirm(user: User, edit db: State, edit tx: Tx, seen: Seen<Acceptance>) {
  check_unpaired(db, user)
  (partner_id, partner, invitation) = access.accepted_invitation(db, tx.user_id)
    else fail calls.not_found("That acceptance has been canceled.")
  seen.check_unchanged(Acceptance(partner, invitation))
  db.households.insert(ids.new(edit tx), Household {
    first: tx.user_id,
    second: partner_id,
    currency: invitation.currency,
  })

  db.invitations.remove(tx.user_id)
  db.invitations.remove(partner_id)
}

export mutation decline(edit db: State, edit tx: Tx, sender_id: Text) {
  _ = access.received_invitation(db, tx.user_id, sender_id)
  db.invitations.remove(sender_id)
}

fn check_unpaired(db: State, user: User) {
  if db.is_paired(user.id) { fail calls.invalid("You already have a partner.") }
}
