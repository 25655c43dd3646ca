// Proves that acting on several purchases changes just those that were listed, on the terms that
// were shown. Nothing here runs. The loops in several.stet keep these conditions as they go.
import server/backend { Tx, User }
import ../share/split { Percent, Split }
import ../share/ticked { Ticked }
import ./access { Viewer }
import ./consent
import ./model/expense { Expense }
import ./model/household { Side }
import ./model/private_purchase { PrivatePurchase }
import ./purchases { OwnPurchase }
import ./several { Listed, ListedOffer }
import ./state { State, inside }

// ## What each does

pub fn delete(user: User, edit db: State, listed: Ticked<OwnPurchase>) {
  claim if succeeds { removes_just(old db, db, user, listed) }
  claim if succeeds { identical(db, State { ..old db, purchases: db.purchases }) }

  several.delete(user, edit db, listed)
}

pub fn put_forward(
  user: User,
  edit db: State,
  edit tx: Tx,
  listed: Ticked<Listed>,
  my_percent: Percent,
) {
  claim if succeeds { removes_just(old db, db, user, listed.map(it => it.own)) }
  claim if succeeds { shares_just(old db, db, listed, my_percent) }

  several.put_forward(user, edit db, edit tx, listed, my_percent)
}

pub fn accept(user: User, edit db: State, edit tx: Tx, listed: Ticked<ListedOffer>) {
  claim if succeeds { agrees_just(old db, db, access.viewer(old db, user), listed) }

  several.accept(user, edit db, edit tx, listed)
}

// Each was private just as it's listed, and has left the private list. No other has changed.
pub spec fn removes_just(before: State, after: State, user: User, listed: [OwnPurchase]) -> Bool {
  every own in listed {
    is_as_listed(before, user, own) and after.purchases.row((user.id, own.id)) is none
  }
    and every key: (Text, Text) {
      identical(after.purchases.row(key), before.purchases.row(key))
        or any own in listed { key == (user.id, own.id) }
    }
}

pub spec fn is_as_listed(db: State, user: User, own: OwnPurchase) -> Bool {
  row = db.purchases.row((user.id, own.id))
  row?.owner == user.id
    and inside(row)
      == PrivatePurchase { purchase: own.purchase, was_taken_back: own.was_taken_back }
}

// Each has a new shared row with its terms, and there's no shared change but such a row.
pub spec fn shares_just(
  before: State,
  after: State,
  listed: [Listed],
  my_percent: Percent,
) -> Bool {
  every item in listed {
    any key: (Text, Text) {
      before.expenses.row(key) is none and has_terms(after, key, item, my_percent)
    }
  }
    and every key: (Text, Text) {
      identical(after.expenses.row(key), before.expenses.row(key))
        or any item in listed { has_terms(after, key, item, my_percent) }
    }
}

// It counts at the split of the rule that it was listed with, or else waits at `my_percent`.
pub spec fn has_terms(db: State, key: (Text, Text), item: Listed, my_percent: Percent) -> Bool {
  saved = inside(db.expenses.row(key)) else return false
  saved.purchase == item.own.purchase and match item.rule {
    some(rule) =>
      saved.offer is none and saved.agreed?.split == Split.percent(rule.terms.my_percent)
    none => saved.agreed is none and saved.offer?.split == Split.percent(my_percent)
  }
}

pub spec fn agrees_just(
  before: State,
  after: State,
  viewer: Viewer,
  listed: [ListedOffer],
) -> Bool {
  every offer in listed {
    is_accepted_as_listed(before, after, (viewer.household_id, offer.version.id), offer)
  }
    and every key: (Text, Text) {
      identical(after.expenses.row(key), before.expenses.row(key))
        or any offer in listed { key == (viewer.household_id, offer.version.id) }
    }
}

// What's agreed is the offer that was listed, since a later move would have added a step.
spec fn is_accepted_as_listed(
  before: State,
  after: State,
  key: (Text, Text),
  listed: ListedOffer,
) -> Bool {
  was = inside(before.expenses.row(key)) else return false
  now = inside(after.expenses.row(key)) else return false
  was.steps.size == listed.version.step_count
    and was.offer is some(offer)
    and now.agreed?.split == offer.split
    and now.offer is none
}

// ## What the loops keep true for `State.rules`

pub spec fn makes_fair_moves(before: State, after: State, viewer: Viewer, at: Moment) -> Bool {
  every key: (Text, Text) {
    identical(after.expenses.row(key), before.expenses.row(key))
      or is_fair_at(before, after, viewer, at, key)
  }
}

// Whether `State.rules` lets this partner save the shared row at `key`.
pub spec fn is_fair_at(
  before: State,
  after: State,
  viewer: Viewer,
  at: Moment,
  key: (Text, Text),
) -> Bool {
  row = after.expenses.row(key) else return false
  now = inside(row) else return false
  key.0 == viewer.household_id
    and row.owner == key.0
    and is_fair(viewer.side, at, inside(before.expenses.row(key)), now)
    and if now.agreed?.rule_id is some(rule_id) {
      before.standing_rules.row((key.0, rule_id)) is some(rule) and consent.is_covered(now, rule)
    }
}

spec fn is_fair(side: Side, at: Moment, was: Expense?, now: Expense) -> Bool {
  opaque

  consent.respects_buyer(side, was, now)
    and consent.offers_for_self(side, was, now)
    and consent.is_mutual(side, at, was, now)
    and consent.adds_own_step(side, at, was, now)
    and consent.records_the_move(was, now)
    and (now.offer is none or now.steps.size < 100)
}

// The listed purchase goes from the private list to `key`, and nothing else changes.
pub spec fn moves_one(
  before: State,
  after: State,
  user: User,
  key: (Text, Text),
  item: Listed,
) -> Bool {
  own_key = (user.id, item.own.id)
  was = inside(before.purchases.row(own_key)) else return false
  now = inside(after.expenses.row(key)) else return false
  identical(after, State { ..before, purchases: after.purchases, expenses: after.expenses })
    and after.purchases.differs_only_at(before.purchases, own_key)
    and after.expenses.differs_only_at(before.expenses, key)
    and before.purchases.row(own_key)?.owner == user.id
    and after.purchases.row(own_key) is none
    and before.expenses.row(key) is none
    and now.purchase == was.purchase
    and (now.agreed is none or not was.was_taken_back)
}

pub spec fn is_waiting(db: State, viewer: Viewer, listed: ListedOffer) -> Bool {
  saved = access.saved_expense(db, viewer, listed.version.id) else return false
  saved.steps.size == listed.version.step_count and saved.offer?.by == viewer.side.other()
}

pub spec fn accepts_one(
  before: State,
  after: State,
  key: (Text, Text),
  offer: ListedOffer,
) -> Bool {
  identical(after, State { ..before, expenses: after.expenses })
    and after.expenses.differs_only_at(before.expenses, key)
    and is_accepted_as_listed(before, after, key, offer)
}

pub spec fn only_moves_forward(before: State, after: State, user: User) -> Bool {
  identical(after, State { ..before, purchases: after.purchases, expenses: after.expenses })
    and every key: (Text, Text) {
      identical(after.purchases.row(key), before.purchases.row(key))
        or (after.purchases.row(key) is none and before.purchases.row(key)?.owner == user.id)
    }
    and every key: (Text, Text) {
      identical(after.expenses.row(key), before.expenses.row(key))
        or before.expenses.row(key) is none
    }
}

pub spec fn only_accepts(before: State, after: State) -> Bool {
  identical(after, State { ..before, expenses: after.expenses }) and every key: (Text, Text) {
    identical(after.expenses.row(key), before.expenses.row(key))
      or (before.expenses.row(key) is not none and inside(after.expenses.row(key))?.offer is none)
  }
}

pub spec fn removes_one(before: State, after: State, key: (Text, Text)) -> Bool {
  identical(after, State { ..before, purchases: after.purchases })
    and after.purchases.differs_only_at(before.purchases, key)
    and after.purchases.row(key) is none
}
