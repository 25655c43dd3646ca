// Who may see what. Queries and mutations get their rows from these functions, and don't test the
// user themselves.
import calls
import server/backend { User }
import server/private_rows { Private, Reader }
import ../share/bank { BankRow, Choices }
import ../share/purchase { Category }
import ./lemmas
import ./model/expense { Expense }
import ./model/household { Household, Invitation, Person, Side }
import ./model/imported
import ./model/ledger { Repayment }
import ./model/mailbox
import ./model/private_purchase { PrivatePurchase }
import ./model/standing_rule { StandingRule }
import ./model/take_back { TakeBack }
import ./state { State }

// ## People and invitations

fn profile(db: State, user_id: Str) -> Person {
  db.people.get(user_id) else panic("joining saves a profile")
}

pub fn own_profile(db: State, user: User) -> Person { profile(db, user.id) }

pub fn sent_invitation(db: State, user: User) -> Invitation? { db.invitations.get(user.id) }

// Each comes with its sender's id and profile.
pub fn received_invitations(db: State, user: User) -> List<(Text, Person, Invitation)> {
  my_key = mailbox.key(own_profile(db, user).email)
  rows = db.invitations.all_with_key(it => it.email, my_key).to_list()
  rows.map(((sender_id, invitation)) => (sender_id, profile(db, sender_id), invitation))
}

pub fn received_invitation(db: State, user_id: Str, sender_id: Str) -> (Person, Invitation) {
  if db.invitations.get(sender_id) is some(invitation) and invitation.is_for(profile(db, user_id)) {
    return (profile(db, sender_id), invitation)
  }

  fail calls.not_found("That invitation has been withdrawn or answered.")
}

// The user's invitation, with the id and profile of whoever has accepted it. An acceptance lapses
// if that person finds another partner.
pub fn accepted_invitation(db: State, user_id: Str) -> (Text, Person, Invitation)? {
  invitation = try db.invitations.get(user_id)
  id = try invitation.accepted_by
  if db.is_paired(id) { none } else { (id, profile(db, id), invitation) }
}

// ## Households

// A user who has a partner. Only `viewer` makes one, so a query can't ask as someone else.
pub check Viewer {
  pub readonly household_id: Text,
  pub readonly household: Household,
  pub readonly side: Side,
  reader: Reader,
} where reader.owner == household_id

pub fn viewer(db: State, user: User) -> Viewer {
  claim if succeeds {
    db.households.row(result.household_id)?.side_of(user.id) == result.side
  }

  (household_id, home) = db.households.find(it => it.partner, user.id)
    else fail calls.forbidden("Set up a household with your partner first.").with_code("unpaired")
  side = home.side_of(user.id) else panic("the index has only a household's partners")
  Viewer { household_id, household: home, side, reader: private_rows.read_as(household_id) }
}

pub fn partner_name(db: State, viewer: Viewer) -> Text {
  profile(db, viewer.household.user_on(viewer.side.other())).name
}

// The key of one of this household's rows.
pub fn Viewer.key(self, id: Str) -> (Text, Text) { (@household_id, id) }

// ## Purchases that have been put forward

// Wraps a row so that just the two partners can read it.
pub fn Viewer.shared<T>(self, take row: T) -> Private<T> { Private(@household_id, row) }

// Each comes with its id, in the order that they were put forward.
pub fn expenses(db: State, viewer: Viewer) -> List<(Text, Expense)> {
  claim every (id, saved) in result { saved_expense(db, viewer, id) == saved }
  claim every id: Text {
    if saved_expense(db, viewer, id) is some(saved) { result.has((id, saved)) }
  }

  claim result.all_distinct(row => row.0)

  rows = db.expenses.all().under(viewer.household_id).to_list()
  found = rows.filter_map(row => viewer.opened(row))
  prove found.all_distinct(row => row.0) by {
    lemmas.ids_stay_distinct(rows, row => viewer.opened(row), row => row.0.1, row => row.0)
  }

  found
}

fn Viewer.opened<T: Copy>(self, row: ((Text, Text), Private<T>)) -> (Text, T)? {
  (key, stored) = row
  (key.1, try stored.read(@reader))
}

pub spec fn saved_expense(db: State, viewer: Viewer, id: Text) -> Expense? {
  stored = try db.expenses.row((viewer.household_id, id))
  stored.read(viewer.reader)
}

pub fn expense(db: State, viewer: Viewer, id: Str) -> Expense {
  if db.expenses.get(viewer.key(id)) is some(stored) and stored.read(viewer.reader) is some(row) {
    return row
  }

  fail calls.not_found("That purchase isn't shared with you. It may have been taken back.")
}

// ## Records of what was taken back

pub fn take_backs(db: State, viewer: Viewer) -> List<(Text, TakeBack)> {
  claim every (id, saved) in result { saved_take_back(db, viewer, id) == saved }
  claim every id: Text {
    if saved_take_back(db, viewer, id) is some(saved) { result.has((id, saved)) }
  }

  rows = db.take_backs.all().under(viewer.household_id).to_list()
  rows.filter_map(row => viewer.opened(row))
}

pub spec fn saved_take_back(db: State, viewer: Viewer, id: Text) -> TakeBack? {
  stored = try db.take_backs.row((viewer.household_id, id))
  stored.read(viewer.reader)
}

// ## Standing rules

pub fn standing_rules(db: State, viewer: Viewer) -> List<StandingRule> {
  db.standing_rules.all().under(viewer.household_id).values()
}

// The category's rule and its id, whether or not both have signed it.
pub fn current_rule(db: State, viewer: Viewer, category: Category) -> (Text, StandingRule)? {
  ((_, id), _) = try db.standing_rules.find(it => it.current, viewer.key(category.name))
  rule = try db.standing_rules.get(viewer.key(id))
  if rule.is_current_for(category) { (id, rule) } else { none }
}

// ## Repayments

pub fn repayments(db: State, viewer: Viewer) -> List<(Text, Repayment)> {
  claim every (id, saved) in result { db.repayments.row((viewer.household_id, id)) == saved }
  claim every id: Text {
    if db.repayments.row((viewer.household_id, id)) is some(saved) { result.has((id, saved)) }
  }

  claim result.all_distinct(row => row.0)

  db.repayments.all().under(viewer.household_id).to_list().map(((key, saved)) => (key.1, saved))
}

pub fn repayment(db: State, viewer: Viewer, id: Str) -> Repayment {
  db.repayments.get(viewer.key(id)) else fail calls.not_found("That repayment has been removed.")
}

// ## Private purchases

// This is the only way for a query or a mutation to look inside a private purchase. The store's
// rules can read anyone's, by `state.unwrapped`, but they return nothing.
pub fn read_own(user: User, stored: Private<PrivatePurchase>) -> PrivatePurchase? {
  claim (result is not none) == (stored.owner == user.id)

  stored.read(private_rows.read_as(user.id))
}

// The user's private purchases, each with its id.
pub fn purchases(db: State, user: User) -> List<(Text, PrivatePurchase)> {
  claim every (id, own) in result {
    db.purchases.row((user.id, id)) is some(stored) and read_own(user, stored) == own
  }

  rows = db.purchases.all().under(user.id).to_list()
  rows.filter_map(((key, stored)) => (key.1, try read_own(user, stored)))
}

pub fn own_purchase(db: State, user: User, id: Str) -> PrivatePurchase {
  if db.purchases.get((user.id, id)) is some(stored) and read_own(user, stored) is some(own) {
    return own
  }

  fail calls.not_found("That purchase has been deleted or put forward.")
}

// ## Imports

pub fn import_choices(db: State, user: User) -> Choices? { db.import_choices.get(user.id) }

// How many rows just like this one the user has imported.
pub fn times_imported(db: State, user: User, row: BankRow) -> Size {
  db.imported.get((user.id, imported.fingerprint(row))) else 0
}
