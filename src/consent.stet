// What one partner may do to a shared row without the other. `State.rules` holds every change to
// these. They're written apart from the moves in model/, so that a slip there is caught here.
//
// `was` is none for a row that's being added, and `now` for one that's being removed.
import ../share/split { shares }
import ./model/expense { Agreement, Expense, Offer, Step }
import ./model/household { Side }
import ./model/ledger { Repayment }
import ./model/standing_rule { Ending, StandingRule }
import ./model/take_back { TakeBack }

// Only its buyer puts a purchase forward or takes it back, and it doesn't change in between.
pub fn respects_buyer(side: Side, was: Expense?, now: Expense?) -> Bool {
  earlier = was else return now?.buyer == side
  later = now else return earlier.buyer == side
  later.buyer == earlier.buyer and later.purchase == earlier.purchase
}

// Nobody makes an offer in their partner's name.
pub fn offers_for_self(side: Side, was: Expense?, now: Expense?) -> Bool {
  offer = now?.offer else return true
  offer.by == side or was?.offer == offer
}

// Unless it names a standing rule, an agreement only comes from accepting the other partner's
// offer. It then lasts. So does one that names a rule, except that whoever didn't pay can undo that
// until it's a week old.
pub fn is_mutual(side: Side, at: Moment, was: Expense?, now: Expense?) -> Bool {
  later = now else return true
  if later.agreed == was?.agreed { return true }
  agreed = later.agreed else {
    undone = was?.agreed else return false
    return undone.rule_id is not none and side != later.buyer and at < undone.at + 168h
  }

  if agreed.rule_id is not none { return was is none and agreed.at == at }
  was?.offer is some(offer) and offer.by != side and offer.split == agreed.split
}

// Each change adds one step to the conversation, in the name of whoever made it and at that time.
// The earlier steps stay as they were.
pub fn adds_own_step(side: Side, at: Moment, was: Expense?, now: Expense?) -> Bool {
  later = now else return true
  step = later.steps.last() else return false
  step.by == side and step.at == at and later.steps == (was?.steps else []) + [step]
}

// The last step says what the change did to the offer and the agreement.
pub fn records_the_move(was: Expense?, now: Expense?) -> Bool {
  later = now else return true
  Step { by, move, split, at, .. } = later.steps.last() else return false
  is_settled = later.offer is none and later.agreed?.split == split
  is_agreement_kept = later.agreed == was?.agreed
  match move {
    :offered => later.offer == Offer { by, split } and (is_agreement_kept or later.agreed is none)
    :accepted => is_settled
      and later.agreed == Agreement { split, at }
      and was?.offer == Offer { by: by.other(), split }
    :dropped => is_settled and is_agreement_kept and was?.offer is not none
    :used_rule => is_settled and later.agreed?.rule_id is not none and was is none
  }
}

// Whether a record has the true time, and otherwise just what both partners could see was counting.
pub fn is_record_of(at: Moment, was: Expense?, record: TakeBack?) -> Bool {
  Expense { purchase, buyer, agreed, .. } = was else return false
  counted = agreed else return false
  record == TakeBack { purchase, buyer, shares: shares(purchase.price, counted.split), at }
}

// Whether both partners have signed a rule that gives this purchase its agreed split.
pub fn is_covered(saved: Expense, rule: StandingRule) -> Bool {
  some(:percent(buyers_percent)) = saved.agreed?.split else return false
  first_percent = if saved.buyer is :first { buyers_percent } else { 100 - buyers_percent }
  rule.first_signed is not none
    and rule.second_signed is not none
    and rule.ended is none
    and rule.terms.category == saved.purchase.category
    and rule.terms.first_percent == first_percent
}

// Nobody touches their partner's signature, changes what was signed or brings back an ended rule.
pub fn signs_for_self(side: Side, was: StandingRule?, now: StandingRule?) -> Bool {
  later = now else return false
  earlier = was else StandingRule { terms: later.terms }
  keeps_their_signature = match side {
    :first => later.second_signed == earlier.second_signed
    :second => later.first_signed == earlier.first_signed
  }

  keeps_their_signature and later.terms == earlier.terms and earlier.ended is none
}

// A rule ends in the name of whoever ends it, and at that time. A signature stays as it was given,
// since erasing one would end the rule in nobody's name.
pub fn ends_for_self(side: Side, at: Moment, was: StandingRule?, now: StandingRule?) -> Bool {
  later = now else return false
  keeps_signatures = (was?.first_signed is none or later.first_signed == was?.first_signed)
    and (was?.second_signed is none or later.second_signed == was?.second_signed)
  keeps_signatures and (later.ended == was?.ended or later.ended == Ending { by: side, at })
}

// Only its receiver says whether a repayment arrived, and that answer stands. Only its sender can
// remove it. But if it was the receiver who recorded it, they can too for 15 minutes.
pub fn respects_receiver(side: Side, at: Moment, was: Repayment?, now: Repayment?) -> Bool {
  match (was, now) {
    (none, none) => true
    (none, some(added)) => (added.arrival is not :confirmed or added.sender != side)
      and added.is_recorded_by_receiver == (added.sender != side)
      and added.arrival is not :missing
      and added.at == at
    (some(removed), none) =>
      removed.sender == side or (removed.is_recorded_by_receiver and at < removed.at + 15m)
    (some(earlier), some(later)) => earlier.sender != side
      and later.arrival is not :waiting
      and (earlier.arrival is :waiting or earlier.arrival == later.arrival)
      and later == Repayment { ..earlier, arrival: later.arrival }
  }
}
