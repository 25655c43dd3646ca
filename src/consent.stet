// What one partner may do to a shared row without the other. `State.rules` holds every change to
// these. They're written apart from the moves in model/, so that a slip there is caught here.
//
// `was` is none for a row that's being added, and `now` for one that's being removed.
import ./model/expense { Expense }
import ./model/household { Side }

// Only its buyer puts a purchase forward or takes it back, and it doesn't change in between.
pub fn respects_buyer(side: Side, was: Expense?, now: Expense?) -> Bool {
  earlier = was else return now?.buyer == side
  later = now else return earlier.buyer == side
  later.buyer == earlier.buyer and later.purchase == earlier.purchase
}

// Nobody makes an offer in their partner's name.
pub fn offers_for_self(side: Side, was: Expense?, now: Expense?) -> Bool {
  offer = now?.offer else return true
  offer.by == side or was?.offer == offer
}

// An agreement only comes from accepting the other partner's offer, and then it lasts.
pub fn is_mutual(side: Side, was: Expense?, now: Expense?) -> Bool {
  later = now else return true
  if later.agreed == was?.agreed { return true }
  agreed = later.agreed else return false
  was?.offer is some(offer) and offer.by != side and offer.split == agreed.split
}
