// Finds the splits that two partners keep agreeing on.
import ../../share/purchase { Category }
import ./expense { Expense }
import ./standing_rule { StandingRule, Terms }

pub const agreements_needed = 3

// One time that a partner accepted a split.
pub data Precedent { terms: Terms, at: Moment }

// A split, and how many times it has been agreed on.
pub data Habit { terms: Terms, times: Int }

pub fn Habit.is_suggested(self) -> Bool { @times >= agreements_needed }

pub fn precedent(saved: Expense) -> Precedent? {
  if saved.is_settled_by_rule() { return none }
  agreed = try saved.agreed
  :percent(percent) = agreed.split else return none
  Precedent { terms: Terms.giving(saved.purchase.category, saved.buyer, percent), at: agreed.at }
}

// The split that's nearest to being a rule for a category, unless that already has one. Of those
// that are as near, it's the one that was agreed on last.
pub fn habit(category: Category, precedents: [Precedent], rules: [StandingRule]) -> Habit? {
  if rules.any(rule => rule.is_current_for(category)) { return none }

  fresh = precedents.filter(it => it.terms.category == category and not is_spent(it, rules))
  var times = Map<Terms, Int>()
  for agreed in fresh { times.get_or_insert(agreed.terms, 0) += 1 }
  nearest = try fresh.max_by(it => (min(times[it.terms], agreements_needed), it.at))
  Habit { terms: nearest.terms, times: times[nearest.terms] }
}

// Whether a rule for this split has been declined or ended since.
fn is_spent(agreed: Precedent, rules: [StandingRule]) -> Bool {
  rules.any(
    rule => rule.terms == agreed.terms and rule.ended is some(ending) and agreed.at <= ending.at
  )
}
