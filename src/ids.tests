import server/saved_state

test "ids differ, and sort by time among those that the store makes" {
  now = Moment.epoch() + 500_000h
  var earlier = saved_state.fake_tx("ann", now - 1ms), later = saved_state.fake_tx("ann", now + 1ms)
  var tx = saved_state.fake_tx("ann", now)
  id = new(edit tx)
  expect id.size == 32 and id != new(edit tx)
  expect earlier.new_id() < id and id < later.new_id()
}

test "the ids of one change sort by their places, and before the next millisecond's" {
  now = Moment.epoch() + 500_000h
  var tx = saved_state.fake_tx("ann", now), later = saved_state.fake_tx("ann", now + 1ms)
  made = List.filled_by(1000, place => new(edit tx, place: place)) + [new(edit later)]
  expect made.sorted() == made
}
