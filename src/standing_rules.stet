// Reading, signing and ending a household's standing rules.
import calls
import server/backend { Tx, User }
import ../share/purchase { Category }
import ../share/split { Percent }
import ./access { Viewer }
import ./ids
import ./model/household { Side }
import ./model/standing_rule { Ending, StandingRule, Terms }
import ./model/suggestion { Habit }
import ./state { State }

// A rule's terms as one partner sees them. A call names a rule by these, so nobody can sign
// anything but what they were shown.
pub data MyTerms { category: Category, my_percent: Percent }

fn MyTerms.new(terms: Terms, side: Side) -> MyTerms {
  MyTerms { category: terms.category, my_percent: terms.percent_of(side) }
}

// A rule or a suggestion, with when each partner signed it.
pub data Rule { terms: MyTerms, my_signature: Moment?, their_signature: Moment? }

fn Rule.new(saved: StandingRule, side: Side) -> Rule {
  Rule {
    terms: MyTerms(saved.terms, side),
    my_signature: saved.signature(side),
    their_signature: saved.signature(side.other()),
  }
}

// A split that will be suggested after `missing` more agreements.
pub data Forming { terms: MyTerms, missing: Int }

pub type Fate = declined | withdrawn | ended

// `ender` is whoever set the rule aside.
table fate(has_ender_signed: Bool, has_other_signed: Bool) -> Fate {
  false | _     => :declined
  true  | false => :withdrawn
  true  | true  => :ended
}

pub data PastRule { terms: MyTerms, fate: Fate, is_ended_by_me: Bool, ended_at: Moment }

pub data Rulebook {
  to_sign: List<Rule> = [],
  waiting_for_partner: List<Rule> = [],
  in_force: List<Rule> = [],
  forming: List<Forming> = [],
  past: List<PastRule> = [],
}

export query list(user: User, db: State) -> Rulebook { rulebook(db, access.viewer(db, user)) }

pub fn rulebook(db: State, viewer: Viewer) -> Rulebook {
  var book = Rulebook {}
  for saved in access.standing_rules(db, viewer) { book.add_rule(saved, viewer.side) }
  for habit in habits(db, viewer) { book.add_habit(habit, viewer.side) }
  book
}

fn Rulebook.add_rule(edit self, saved: StandingRule, side: Side) {
  rule = Rule(saved, side)
  match (saved.ended, rule.my_signature, rule.their_signature) {
    (none, none, _) => @to_sign.push(rule)
    (none, some(_), none) => @waiting_for_partner.push(rule)
    (none, some(_), some(_)) => @in_force.push(rule)
    (some(ending), _, _) => @past.push(PastRule {
      terms: rule.terms,
      fate: fate(
        saved.signature(ending.by) is not none,
        saved.signature(ending.by.other()) is not none,
      ),
      is_ended_by_me: ending.by == side,
      ended_at: ending.at,
    })
  }
}

fn Rulebook.add_habit(edit self, habit: Habit, side: Side) {
  if habit.is_suggested() { return @add_rule(StandingRule { terms: habit.terms }, side) }
  missing = suggestion.agreements_needed - habit.times
  @forming.push(Forming { terms: MyTerms(habit.terms, side), missing })
}

pub fn rule_in_force(db: State, viewer: Viewer, category: Category) -> Rule? {
  (_, saved) = try access.current_rule(db, viewer, category)
  if saved.is_in_force() { Rule(saved, viewer.side) } else { none }
}

fn habits(db: State, viewer: Viewer) -> List<Habit> {
  precedents = access.expenses(db, viewer).filter_map(((_, saved)) => suggestion.precedent(saved))
  rules = access.standing_rules(db, viewer)
  Category.all.filter_map(category => suggestion.habit(category, precedents, rules))
}

export mutation sign(user: User, edit db: State, edit tx: Tx, terms: MyTerms) {
  viewer = access.viewer(db, user)
  (id, rule) = find_or_draft(db, edit tx, viewer, terms)
  db.standing_rules.put(viewer.key(id), rule.signed(viewer.side, tx.now))
}

// Declines a suggestion, takes back a signature or ends a rule.
export mutation set_aside(user: User, edit db: State, edit tx: Tx, seen: calls.Seen<Rule>) {
  viewer = access.viewer(db, user)
  (id, rule) = find_or_draft(db, edit tx, viewer, seen.value.terms)
  seen.check_unchanged(Rule(rule, viewer.side))
  ended = Ending { by: viewer.side, at: tx.now }
  db.standing_rules.put(viewer.key(id), StandingRule { ..rule, ended })
}

// Returns the current rule that has these terms, or else an unsigned one if they're suggested.
fn find_or_draft(db: State, edit tx: Tx, viewer: Viewer, named: MyTerms) -> (Text, StandingRule) {
  terms = Terms.giving(named.category, viewer.side, named.my_percent)
  if access.current_rule(db, viewer, terms.category) is some((id, rule)) and rule.terms == terms {
    return (id, rule)
  }

  if not habits(db, viewer).any(habit => habit.terms == terms and habit.is_suggested()) {
    fail calls.invalid("That rule has been set aside, or is no longer suggested.")
  }

  new_id = ids.new(edit tx)
  if db.standing_rules.has(viewer.key(new_id)) { panic("a new id is already in use") }
  (new_id, StandingRule { terms })
}
