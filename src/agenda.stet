// What a household has to decide, and what it decided last.
import server/backend { Now, User }
import ../share/purchase { Purchase }
import ../share/split { Share }
import ./access { Viewer }
import ./model/expense { Expense }
import ./model/household { Side }
import ./months { ShownRepayment }
import ./shared { SharedPurchase }
import ./standing_rules { Rule }
import ./state { State }

const recent_count = 6

// Offers, rules and repayments each have a list for the reader's turn, and one for their partner's.
pub data Agenda {
  my_turn: List<SharedPurchase>,
  their_turn: List<SharedPurchase>,
  rules_to_sign: List<Rule>,
  rules_for_partner: List<Rule>,
  repayments_for_me: List<ShownRepayment>,
  repayments_for_partner: List<ShownRepayment>,
  lately_agreed: List<SharedPurchase>,
}

export query current(user: User, db: State) -> Agenda {
  viewer = access.viewer(db, user)
  expenses = access.expenses(db, viewer)
  open = expenses
    .filter(((_, saved)) => saved.offer is not none)
    .map(((id, saved)) => SharedPurchase(id, saved, viewer.side))

  var agreed = expenses.filter(((_, saved)) => saved.offer is none)
  agreed.sort_by(((_, saved)) => saved.agreed?.at else Moment.epoch())
  agreed.reverse()
  agreed.truncate(recent_count)

  // A waiting repayment is its receiver's turn. One that didn't arrive is its sender's, and its
  // receiver isn't kept waiting for that.
  repayments =
    access.repayments(db, viewer).map(((id, saved)) => ShownRepayment(id, saved, viewer.side))
  to_remove = repayments.filter(it => it.arrival is :missing and it.is_mine)
  to_answer = repayments.filter(it => it.arrival is :waiting and not it.is_mine)
  book = standing_rules.rulebook(db, viewer)
  Agenda {
    my_turn: open.filter(item => item.offer?.is_mine == false),
    their_turn: open.filter(item => item.offer?.is_mine == true),
    rules_to_sign: book.to_sign,
    rules_for_partner: book.waiting_for_partner,
    repayments_for_me: to_remove + to_answer,
    repayments_for_partner: repayments.filter(it => it.arrival is :waiting and it.is_mine),
    lately_agreed: agreed.map(((id, saved)) => SharedPurchase(id, saved, viewer.side)),
  }
}

// A purchase of the partner's, which the reader can take out of the figure before `until`.
pub data OpenToQuestion { key id: Text, purchase: Purchase, my_share: Share, until: Moment }

// The oldest comes first. A page reruns a query that reads the clock every two seconds, so this
// isn't part of `current`, which every screen shows.
export query open_to_question(user: User, db: State, now: Now) -> List<OpenToQuestion> {
  claim if succeeds {
    has_the_weeks_purchases(result, db, access.viewer(db, user), now)
  }

  viewer = access.viewer(db, user)
  access.expenses(db, viewer).filter_map(((id, saved)) => if_open(id, saved, viewer.side, now))
}

fn if_open(id: Str, saved: Expense, side: Side, now: Moment) -> OpenToQuestion? {
  until = try saved.open_to_question_until(side, now)
  my_share = shared.division_for(side, saved, (try saved.agreed).split).mine
  OpenToQuestion { id, purchase: saved.purchase, my_share, until }
}

spec fn has_the_weeks_purchases(
  listed: [OpenToQuestion],
  db: State,
  viewer: Viewer,
  now: Moment,
) -> Bool {
  every item in listed {
    week_end(db, viewer, item.id) == item.until and now < item.until
  }
    and every id: Text {
      if week_end(db, viewer, id) is some(until) and now < until {
        any item in listed { item.id == id }
      }
    }
}

// This is none unless the purchase is the partner's, and a rule settled it.
spec fn week_end(db: State, viewer: Viewer, id: Text) -> Moment? {
  saved = try access.saved_expense(db, viewer, id)
  agreed = try saved.agreed
  if saved.buyer != viewer.side and agreed.rule_id is not none { agreed.at + 168h } else { none }
}
