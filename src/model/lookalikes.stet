// Finds a purchase's lookalike, which is another with its date and price. Those are all that two
// banks' rows for one payment share.
import time
import ../../share/money { Price }
import ../../share/purchase { Purchase, Title }

pub type Lookalikes { titles: Map<(time.Date, Int), Title> }

pub fn Lookalikes.among(purchases: [Purchase]) -> Lookalikes {
  claim every date: time.Date {
    every price: Price {
      names_one(result.title_of(date, price), purchases, date, price)
    }
  }

  Lookalikes { titles: Map.of(purchases, it => ((it.date, it.price.units), copy it.title)) }
}

// If several have this date and price, it names the last.
pub fn Lookalikes.title_of(self, date: time.Date, price: Price) -> Title? {
  @titles.get((date, price.units))
}

// Whether `found` describes a purchase with this date and price, or is none because there isn't
// one.
pub spec fn names_one(found: Title?, purchases: [Purchase], date: time.Date, price: Price) -> Bool {
  match found {
    some(title) => any it in purchases {
      it.date == date and it.price == price and it.title == title
    }
    none => every it in purchases { it.date != date or it.price != price }
  }
}
