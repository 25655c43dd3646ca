// How a price is divided between two people. The page previews a split with the same code that the
// server counts it by.
import ./money { Money, Price }

pub type Percent = Int where 0 <= it <= 100, "Enter a whole percentage from 0 to 100."
pub type Share = Money where 0 <= it <= 1_000_000, "Enter an amount from 0 up to the price."

// One person's part of a price. The other person has the rest.
pub type Split = percent(Percent) | amount(Share)

// `buyer` is the share of whoever paid, so `partner` is what they're owed.
pub data Shares { buyer: Share, partner: Share }

pub fn Split.fits(self, price: Price) -> Bool {
  match self {
    :percent(_) => true
    :amount(part) => part <= price
  }
}

// Divides a price, given the buyer's part of it.
pub fn shares(price: Price, buyers_part: Split) -> Shares {
  require buyers_part.fits(price)
  claim result.buyer + result.partner == price
  claim if buyers_part is :amount(part) { result.buyer == part }

  // The partner is never asked for more than their percentage, and the buyer loses under a cent.
  claim if buyers_part is :percent(percent) {
    0 <= price.units * (100 - percent) - result.partner.units * 100 < 100
  }

  owed: Money = match buyers_part {
    :percent(percent) => Money.units(price.units * (100 - percent) / 100)
    :amount(part) => price - part
  }

  Shares { buyer: price - owed, partner: owed }
}

// The other person's part.
pub fn Split.rest(self, price: Price) -> Split {
  require @fits(price)
  claim result.fits(price)

  match self {
    :percent(percent) => :percent(100 - percent)
    :amount(part) => :amount(price - part)
  }
}

// Turns an amount into a percentage if it's exactly one, so that 5.00 of 10.00 counts towards the
// same standing rule as 50% does.
pub fn Split.simplified(self, price: Price) -> Split {
  require @fits(price)
  claim result.fits(price) and shares(price, result) == shares(price, self)

  :amount(part) = self else return self
  if part.units * 100 % price.units == 0 { :percent(part.units * 100 / price.units) } else { self }
}

// A split as one of the two people sees it.
pub data Division { my_part: Split, mine: Share, theirs: Share }

pub fn divide(price: Price, my_part: Split, is_buyer: Bool) -> Division {
  require my_part.fits(price)
  claim result.mine + result.theirs == price

  if is_buyer {
    Shares { buyer, partner } = shares(price, my_part)
    return Division { my_part, mine: buyer, theirs: partner }
  }

  Shares { buyer, partner } = shares(price, my_part.rest(price))
  Division { my_part, mine: partner, theirs: buyer }
}

// My share is the amount that I named, or within a cent of my percentage.
pub proof fn my_share_is_as_named(price: Price, my_part: Split, is_buyer: Bool) {
  require my_part.fits(price)

  spec mine = divide(price, my_part, is_buyer).mine
  claim match my_part {
    :amount(part) => mine == part
    :percent(percent) => -100 < mine.units * 100 - price.units * percent < 100
  }
}
