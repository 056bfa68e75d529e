fn begun_at(start: MonotonicTime) -> Pace {
  var pace = new(1s, start)
  pace.begin_slot(start)
  pace
}

test "rounds are spread evenly, and end before the slot does" {
  start = Clock.monotonic()
  var pace = begun_at(start)
  expect pace.until_round(0, 3, start) == 0s
  expect pace.until_round(1, 3, start) == 300ms
  expect pace.until_round(2, 3, start + 310ms) == 290ms
  expect pace.until_next_slot(start + 610ms) == 390ms
}

test "a short delay is made up" {
  start = Clock.monotonic()
  var pace = begun_at(start)
  expect pace.until_next_slot(start) == 1s
  pace.begin_slot(start + 1100ms)
  expect pace.until_round(0, 3, start + 1100ms) == 0s
  expect pace.until_next_slot(start + 1100ms) == 900ms
  expect pace.put_off == 0s
}

test "a long delay puts off all that follows, with no burst" {
  start = Clock.monotonic()
  var pace = begun_at(start)
  expect pace.until_round(1, 3, start) == 300ms
  expect pace.until_round(2, 3, start + 5300ms) == 300ms
  expect pace.until_next_slot(start + 5600ms) == 400ms
  expect pace.put_off == 5s
}

test "a late last round counts, even if the next slot could begin nearly on time" {
  start = Clock.monotonic()
  var pace = begun_at(start)
  expect pace.until_round(2, 3, start) == 600ms
  expect pace.until_next_slot(start + 1050ms) == 400ms
  expect pace.put_off == 450ms
}

test grace {
  10ms  => 99ms
  200ms => 80ms
  999ms => 1ms
  1s    => 0s
  1m    => 0s
}
