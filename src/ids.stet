// Ids for new rows.
import server/backend { Tx }

const time_digits = 14

// The store's id starts with the millisecond and a count of everyone's ids within it, so a gap
// would show that a partner had saved a private purchase. This one has just the millisecond, and
// then the random digits. It sorts by its time among the store's ids too.
pub fn new(edit tx: Tx) -> Text {
  counted = tx.new_id()
  "{(tx.now.ms() * 1000).hex(time_digits)}{counted[time_digits..]}"
}
