// Which standing rule a private purchase comes under, for both dialogs that put forward.
import ../../src/purchases { OwnPurchase }
import ../../src/standing_rules { Rule }

pub fn category_rule(own: OwnPurchase, in_force: [Rule]) -> Rule? {
  in_force.first_where(rule => rule.terms.category == own.purchase.category)
}

// The rule that would settle it at once, if it went forward at that rule's split.
pub fn settling_rule(own: OwnPurchase, in_force: [Rule]) -> Rule? {
  if own.was_taken_back { none } else { category_rule(own, in_force) }
}
