test "rounds are spread evenly, and end before the slot does" {
  start = Clock.monotonic()
  var pace = new(1s, start)
  expect pace.until_round(0, 3, start) == 0s
  expect pace.until_round(1, 3, start) == 300ms
  expect pace.until_round(2, 3, start + 310ms) == 290ms
  expect pace.until_next_slot(start + 610ms) == 390ms
}

test "a short delay is made up" {
  start = Clock.monotonic()
  var pace = new(1s, start)
  expect pace.until_next_slot(start + 1100ms) == 0s
  expect pace.until_next_slot(start + 1100ms) == 900ms
  expect pace.take_delay() == 0s
}

test "a long delay puts off all that follows, with no burst" {
  start = Clock.monotonic()
  var pace = new(1s, start)
  expect pace.until_round(1, 3, start + 5300ms) == 0s
  expect pace.until_round(2, 3, start + 5300ms) == 300ms
  expect pace.until_next_slot(start + 5600ms) == 400ms
  expect pace.take_delay() == 5s and pace.take_delay() == 0s
}
