// Proves that a signature is on the terms that were sent, which `State.rules` can't see. Nothing
// calls these functions.
import server/backend { Tx, User }
import ./access
import ./model/household { Side }
import ./model/standing_rule { StandingRule }
import ./standing_rules { MyTerms }
import ./state { State }

pub fn sign(user: User, edit db: State, edit tx: Tx, terms: MyTerms) {
  // No rule changes but one with the terms that were sent, which then has the user's signature.
  claim if succeeds {
    every key: (Text, Text) {
      db.standing_rules.row(key) == (old db).standing_rules.row(key)
        or (db.standing_rules.row(key) is some(rule)
          and is_signed_for(rule, access.viewer(db, user).side, terms))
    }
  }

  standing_rules.sign(user, edit db, edit tx, terms)
}

spec fn is_signed_for(rule: StandingRule, side: Side, terms: MyTerms) -> Bool {
  rule.terms.category == terms.category and match side {
    :first => rule.first_signed is not none and rule.terms.first_percent == terms.my_percent
    :second => rule.second_signed is not none and rule.terms.first_percent + terms.my_percent == 100
  }
}
