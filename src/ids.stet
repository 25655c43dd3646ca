// Ids for new rows.
import server/backend { Tx }

const time_digits = 14

pub type Place = Int where 0 <= it < 1000

// The store's id starts with the millisecond and a count of everyone's ids within it, so a gap
// would show that a partner had saved a private purchase. This one has just the millisecond, and
// then the random digits. It sorts by its time among the store's ids too.
//
// A change that makes several gives each its `place`, so that they sort in that order.
pub fn new(edit tx: Tx, place: Place = 0) -> Text {
  counted = tx.new_id()
  "{(tx.now.ms() * 1000 + place).hex(time_digits)}{counted[time_digits..]}"
}
