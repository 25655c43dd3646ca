// Proves that acting on several purchases changes just those that were listed, on the terms that
// were shown. Nothing here runs. The loops in several.stet keep these conditions as they go.
import server/backend { Tx, User }
import ../share/split { Percent }
import ./access { Viewer }
import ./consent
import ./model/expense { Expense }
import ./model/household { Side }
import ./purchases { OwnPurchase }
import ./several { Listed, ListedOffer }
import ./state { State, inside }

pub spec fn makes_fair_moves(before: State, after: State, viewer: Viewer, at: Moment) -> Bool {
  every key: (Text, Text) {
    identical(after.expenses.row(key), before.expenses.row(key))
      or is_fair_at(before, after, viewer, at, key)
  }
}

// Whether `State.rules` lets this partner save the shared row at `key`.
pub spec fn is_fair_at(
  before: State,
  after: State,
  viewer: Viewer,
  at: Moment,
  key: (Text, Text),
) -> Bool {
  row = after.expenses.row(key) else return false
  now = inside(row) else return false
  key.0 == viewer.household_id
    and row.owner == key.0
    and is_fair(viewer.side, at, inside(before.expenses.row(key)), now)
    and if now.agreed?.rule_id is some(rule_id) {
      before.standing_rules.row((key.0, rule_id)) is some(rule) and consent.is_covered(now, rule)
    }
}

spec fn is_fair(side: Side, at: Moment, was: Expense?, now: Expense) -> Bool {
  opaque

  consent.respects_buyer(side, was, now)
    and consent.offers_for_self(side, was, now)
    and consent.is_mutual(side, at, was, now)
    and consent.adds_own_step(side, at, was, now)
    and consent.records_the_move(was, now)
    and (now.offer is none or now.steps.size < 100)
}

// The listed purchase goes from the private list to `key`, and nothing else changes.
pub spec fn moves_one(
  before: State,
  after: State,
  user: User,
  key: (Text, Text),
  item: Listed,
) -> Bool {
  own_key = (user.id, item.own.id)
  was = inside(before.purchases.row(own_key)) else return false
  now = inside(after.expenses.row(key)) else return false
  identical(after, State { ..before, purchases: after.purchases, expenses: after.expenses })
    and after.purchases.differs_only_at(before.purchases, own_key)
    and after.expenses.differs_only_at(before.expenses, key)
    and before.purchases.row(own_key)?.owner == user.id
    and after.purchases.row(own_key) is none
    and before.expenses.row(key) is none
    and now.purchase == was.purchase
    and (now.agreed is none or not was.was_taken_back)
}

pub spec fn accepts_one(before: State, after: State, key: (Text, Text)) -> Bool {
  identical(after, State { ..before, expenses: after.expenses })
    and after.expenses.differs_only_at(before.expenses, key)
    and inside(before.expenses.row(key))?.offer is not none
    and inside(after.expenses.row(key))?.offer is none
}

pub spec fn only_moves_forward(before: State, after: State, user: User) -> Bool {
  identical(after, State { ..before, purchases: after.purchases, expenses: after.expenses })
    and every key: (Text, Text) {
      identical(after.purchases.row(key), before.purchases.row(key))
        or (after.purchases.row(key) is none and before.purchases.row(key)?.owner == user.id)
    }
    and every key: (Text, Text) {
      identical(after.expenses.row(key), before.expenses.row(key))
        or before.expenses.row(key) is none
    }
}

pub spec fn only_accepts(before: State, after: State) -> Bool {
  identical(after, State { ..before, expenses: after.expenses }) and every key: (Text, Text) {
    identical(after.expenses.row(key), before.expenses.row(key))
      or (before.expenses.row(key) is not none and inside(after.expenses.row(key))?.offer is none)
  }
}
