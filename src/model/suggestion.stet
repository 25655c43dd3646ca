// Finds the splits that two partners keep agreeing on.
import ../../share/purchase { Category }
import ./expense { Expense }
import ./standing_rule { StandingRule, Terms }

pub const agreements_needed = 3

// One time that a partner accepted a split.
pub data Precedent { terms: Terms, at: Moment }

// A split, and how many times it has been agreed on.
pub data Habit { terms: Terms, times: Int }

pub fn Habit.is_suggested(self) -> Bool { @times >= agreements_needed }

pub fn precedent(saved: Expense) -> Precedent? {
  if saved.is_settled_by_rule() { return none }
  agreed = try saved.agreed
  :percent(percent) = agreed.split else return none
  Precedent { terms: Terms.giving(saved.purchase.category, saved.buyer, percent), at: agreed.at }
}

// The split that's nearest to being a rule for a category, unless that already has one. Of those
// that are as near, it's the one that was agreed on last. `precedents` are in the order that they
// were put forward, which is also the order of any that were accepted together.
pub fn habit(category: Category, precedents: [Precedent], rules: [StandingRule]) -> Habit? {
  if rules.any(rule => rule.is_current_for(category)) { return none }

  endings = last_endings(rules)
  fresh = precedents.filter(it => it.terms.category == category and not is_spent(it, endings))
  var times = Map<Terms, Int>()
  for agreed in fresh { times.get_or_insert(agreed.terms, 0) += 1 }
  nearest = try fresh.reversed().max_by(it => (min(times[it.terms], agreements_needed), it.at))
  Habit { terms: nearest.terms, times: times[nearest.terms] }
}

// When a rule for each split was last declined or ended.
fn last_endings(rules: [StandingRule]) -> Map<Terms, Moment> {
  var last = Map<Terms, Moment>()
  for rule in rules {
    ending = rule.ended else continue
    last[rule.terms] = max(ending.at, last.get(rule.terms) else ending.at)
  }

  last
}

fn is_spent(agreed: Precedent, endings: Map<Terms, Moment>) -> Bool {
  endings.get(agreed.terms) is some(ended_at) and agreed.at <= ended_at
}
