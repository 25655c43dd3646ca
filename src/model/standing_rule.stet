// A standing rule says how a category is split, so that the partners needn't agree each time.
import ../../share/purchase { Category }
import ../../share/split { Percent }
import ./household { Side }

// A split that goes by person, whoever paid.
pub data Terms { category: Category, first_percent: Percent }

pub fn Terms.giving(category: Category, side: Side, percent: Percent) -> Terms {
  claim result.percent_of(side) == percent and result.percent_of(side.other()) == 100 - percent

  Terms { category, first_percent: if side is :first { percent } else { 100 - percent } }
}

pub fn Terms.percent_of(self, side: Side) -> Percent {
  if side is :first { @first_percent } else { 100 - @first_percent }
}

pub data Ending { by: Side, at: Moment }

// A suggestion is saved as one of these when it's first signed or declined. One that has `ended`
// is kept, so that the agreements from before then don't suggest it again.
pub data StandingRule {
  terms: Terms,
  first_signed: Moment? = none,
  second_signed: Moment? = none,
  ended: Ending? = none,
}

pub fn StandingRule.signature(self, side: Side) -> Moment? {
  if side is :first { @first_signed } else { @second_signed }
}

// Whether this is the category's one rule, be it in force or waiting for a signature.
pub fn StandingRule.is_current_for(self, category: Category) -> Bool {
  @terms.category == category and @ended is none
}

pub fn StandingRule.is_in_force(self) -> Bool {
  @first_signed is not none and @second_signed is not none and @ended is none
}

// Signing a second time changes nothing.
pub fn StandingRule.signed(self, side: Side, now: Moment) -> StandingRule {
  match side {
    :first => StandingRule { ..self, first_signed: @first_signed else now }
    :second => StandingRule { ..self, second_signed: @second_signed else now }
  }
}
