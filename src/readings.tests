fn reading(second: Int, channel: Channel, x: Coordinate = 0) -> Reading {
  Reading { id: ReadingId { fired_at: Moment.from_seconds(second), channel }, x, y: 0, offset: 100 }
}

test "a reading that's stored, or that the upload repeats, isn't new" {
  sent = [reading(1, 1), reading(1, 2), reading(2, 1), reading(1, 2)]
  expect new_among(sent, [reading(1, 1)]) == [reading(1, 2), reading(2, 1)]
  expect new_among(sent, sent).is_empty()
}

test "a reading can't be in two places" {
  (here, there) = (reading(1, 1), reading(1, 1, x: 0.001))
  expect new_among([there], [here]) fails Mismatch { id: here.id }
  expect new_among([here, there], []) fails Mismatch { id: here.id }
}
