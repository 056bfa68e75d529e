// When things are due. Each slot is timed from the one before it, and not from when that one's work
// ended, so that small delays don't add up.

// A shorter delay is made up by sending at once. Making up a longer one would take a burst that the
// box would drop, and skipping would break plans, so the whole timetable is put off instead.
const max_catch_up = 100ms

pub type Pace { slot_length: Duration, slot_began: MonotonicTime, put_off: Duration = 0s }

pub fn new(slot_length: Duration, now: MonotonicTime) -> Pace {
  Pace { slot_length, slot_began: now }
}

// Returns how long to wait for one of the slot's rounds of pieces. They're spread over nine tenths
// of the slot, which leaves the rest for the last piece to reach the cabin.
pub fn Pace.until_round(edit self, round: Int, rounds: Int, now: MonotonicTime) -> Duration {
  require 0 <= round < rounds

  @until(@slot_length * (9 * round) / (10 * rounds), now)
}

// Moves on to the next slot, and returns how long to wait for it.
pub fn Pace.until_next_slot(edit self, now: MonotonicTime) -> Duration {
  @slot_began += @slot_length
  @until(0s, now)
}

// Returns how far the timetable has been put off since this was last called.
pub fn Pace.take_delay(edit self) -> Duration { replace(edit @put_off, 0s) }

fn Pace.until(edit self, offset: Duration, now: MonotonicTime) -> Duration {
  late = now - (@slot_began + offset)
  if late > max_catch_up {
    @slot_began += late
    @put_off += late
  }

  max(-late, 0s)
}
