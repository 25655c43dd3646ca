// A purchase that has been put forward, and the moves by which two partners agree on its split.
// Every Split here is the buyer's part.
import calls
import time
import ../../share/purchase { Purchase }
import ../../share/split { Split, shares }
import ./household { Side }
import ./take_back { TakeBack }

const max_steps = 100
const time_to_question = 168h

pub type Note = Text where it.char_count() <= 200, "Keep the note to 200 characters."

pub data Offer { by: Side, split: Split }

// `rule_id` names the standing rule that settled it. It's none if a partner accepted it.
pub data Agreement { split: Split, at: Moment, rule_id: Text? = none }

pub type Move = offered | accepted | dropped | used_rule
pub data Step { by: Side, move: Move, split: Split, note: Note = "", at: Moment }

// `agreed` is what counts, and `offer` is what waits for an answer. There are both while someone
// is asking to change an agreement. `steps` is the conversation so far.
pub data Expense {
  purchase: Purchase,
  buyer: Side,
  offer: Offer?,
  agreed: Agreement?,
  steps: List<Step>,
}
  where (offer is not none or agreed is not none)
    and (offer?.split.fits(purchase.price) else true)
    and (agreed?.split.fits(purchase.price) else true)

pub fn Expense.month(self) -> time.YearMonth { @purchase.date.year_month() }

// The purchases that one partner has put forward, whether or not they're agreed.
pub fn paid_by(buyer: Side, shared: [(Text, Expense)]) -> List<Purchase> {
  shared.filter(((_, saved)) => saved.buyer == buyer).map(((_, saved)) => saved.purchase)
}

pub fn proposed(purchase: Purchase, buyer: Side, part: Split, note: Note, now: Moment) -> Expense {
  require part.fits(purchase.price)

  Expense {
    purchase,
    buyer,
    offer: Offer { by: buyer, split: part },
    agreed: none,
    steps: [Step { by: buyer, move: :offered, split: part, note, at: now }],
  }
}

// Turns a first offer into an agreement, for a purchase that a standing rule covers.
pub fn Expense.settled_by_rule(self, rule_id: Str, now: Moment) -> Expense {
  offer = @offer else return self
  Expense {
    ..self,
    offer: none,
    agreed: Agreement { split: offer.split, at: now, rule_id: Text(rule_id) },
    steps: @steps.map(step => Step { ..step, move: :used_rule }),
  }
}

pub fn Expense.is_settled_by_rule(self) -> Bool { @agreed?.rule_id is not none }

// Nobody accepted what a rule settled. If that bound at once, a television could pass as groceries.
// Returns when it will bind, or none if a proposal by `side` wouldn't take it out of the figure.
// The buyer's never does, or they could then take the purchase back and leave no record.
pub fn Expense.open_to_question_until(self, side: Side, now: Moment) -> Moment? {
  deadline = (try @agreed).at + time_to_question
  if @is_settled_by_rule() and side != @buyer and now < deadline { deadline } else { none }
}

// Answers the other partner's offer with a different one, or asks to change an agreement.
pub fn Expense.countered(self, side: Side, part: Split, note: Note, now: Moment) -> Expense {
  require part.fits(@purchase.price)
  claim if succeeds { result.offer == Offer { by: side, split: part } }

  if @offer?.by == side { fail not_your_turn() }

  // An offer takes one step, and its answer another. A buyer mustn't use up the two that their
  // partner would need to question the purchase.
  reserved = if @open_to_question_until(side.other(), now) is none { 0 } else { 2 }
  if @steps.size + 2 + reserved > max_steps {
    fail calls.invalid(
      "This purchase can't have any more offers. Whoever paid can take it back and start again."
    )
  }

  if @comes_to_the_same(part, @offer?.split) {
    fail calls.invalid("That's what was offered. Accept it, or choose another split.")
  }

  if @comes_to_the_same(part, @agreed?.split) {
    fail calls.invalid("That's the split that you already have.")
  }

  Expense {
    ..self,
    offer: Offer { by: side, split: part },
    agreed: if @open_to_question_until(side, now) is none { @agreed } else { none },
    steps: @steps + [Step { by: side, move: :offered, split: part, note, at: now }],
  }
}

pub fn Expense.accepted(self, side: Side, now: Moment) -> Expense {
  claim succeeds == (@offer?.by == side.other())
  claim if succeeds {
    result.agreed?.split == @offer?.split and result.offer is none
  }

  offer = @offer else fail calls.invalid("You've already agreed on this.")
  if offer.by == side { fail not_your_turn() }
  Expense {
    ..self,
    offer: none,
    agreed: Agreement { split: offer.split, at: now },
    steps: @steps + [Step { by: side, move: :accepted, split: offer.split, at: now }],
  }
}

// Drops a request to change an agreement, which either partner may do.
pub fn Expense.kept_as_agreed(self, side: Side, now: Moment) -> Expense {
  agreed = @agreed else fail calls.invalid("You haven't agreed on this yet.")
  if @offer is none { fail calls.invalid("Nobody is asking to change this.") }
  Expense {
    ..self,
    offer: none,
    steps: @steps + [Step { by: side, move: :dropped, split: agreed.split, at: now }],
  }
}

// A purchase that doesn't count leaves none.
pub fn Expense.record_if_taken_back(self, now: Moment) -> TakeBack? {
  counted = shares(@purchase.price, (try @agreed).split)
  TakeBack { purchase: @purchase, buyer: @buyer, shares: counted, at: now }
}

fn Expense.comes_to_the_same(self, part: Split, other: Split?) -> Bool {
  other is some(known) and shares(@purchase.price, known) == shares(@purchase.price, part)
}

fn not_your_turn() -> calls.CallError {
  calls.forbidden("That offer is yours, so it's your partner's turn to answer.")
}
