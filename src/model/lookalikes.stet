// Finds a purchase by its date and price, which are all that two statements of one payment share.
import time
import ../../share/money { Price }
import ../../share/purchase { Purchase, Title }

pub type Lookalikes { titles: Map<(time.Date, Int), Title> }

pub fn Lookalikes.among(purchases: [Purchase]) -> Lookalikes {
  Lookalikes { titles: Map.of(purchases, it => ((it.date, it.price.units), copy it.title)) }
}

// If several have this date and price, it names the last.
pub fn Lookalikes.title_of(self, date: time.Date, price: Price) -> Title? {
  @titles.get((date, price.units))
}
