// People, and how two of them become partners.
import ../../share/money { Currency }
import ./mailbox

pub type UserName = Text
  where not it.is_blank() and it.char_count() <= 40, "Enter a name of up to 40 characters."

// Every saved email address has its ASCII letters in lower case. Compare two by `mailbox.key`.
pub data Person { name: UserName, email: Text }

// `accepted_by` is the id of the user who has said yes to it.
pub data Invitation { email: Text, currency: Currency, accepted_by: Text? = none }

pub fn Invitation.accepted(self, user_id: Str) -> Invitation {
  Invitation { ..self, accepted_by: Text(user_id) }
}

pub fn Invitation.is_for(self, person: Person) -> Bool {
  mailbox.key(@email) == mailbox.key(person.email)
}

// `first` is the id of the user who invited, and `second` of the one who accepted.
pub data Household { first: Text, second: Text, currency: Currency } where first != second

// One of a household's two partners.
pub type Side = first | second

pub fn Side.other(self) -> Side {
  claim result != self

  if self is :first { :second } else { :first }
}

pub fn Household.user_on(self, side: Side) -> Text {
  if side is :first { @first } else { @second }
}

// Returns none for a stranger.
pub fn Household.side_of(self, user_id: Str) -> Side? {
  claim (result == Side.first) == (user_id == @first)
  claim (result == Side.second) == (user_id == @second)

  if user_id == @first { return Side.first }
  if user_id == @second { Side.second } else { none }
}
