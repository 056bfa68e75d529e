test "a cabin counts once, for its latest choice, and for an hour" {
  start = Clock.monotonic()
  var popularity = new()
  for cabin in [u16(1), 2, 2, 2, 3] { popularity.note(cabin, 0, start) }
  expect popularity.viewers(3, start) == [3, 0, 0]

  popularity.note(3, 2, start + 30m)
  expect popularity.viewers(3, start + 59m) == [2, 0, 1]
  expect popularity.viewers(3, start + 60m) == [0, 0, 1]
  expect popularity.viewers(3, start + 90m) == [0, 0, 0]
}
