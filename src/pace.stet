// When things are due. Each slot is timed from the one before it, and not from when that one's work
// ended, so that small delays don't add up.

// A shorter delay is made up by sending at once. Making up a longer one would take a burst that the
// box would drop, and skipping would break plans, so the whole timetable is put off instead.
const max_catch_up = 100ms

// How much longer than the pieces a ticket may take to reach its cabin.
const max_ticket_delay = 100ms

pub type SlotLength = Duration
  where 10ms <= it <= 1m and it == it.round_down(1ms), "must be whole milliseconds, from 10ms to 1m"

// Returns how long after its slot is over a segment begins to play. The slot's idle last tenth has
// to cover any delay that's made up, and this adds what a short slot's tenth lacks.
pub fn grace(slot_length: SlotLength) -> Duration {
  claim 0s <= result < 100ms and result.micros() % 1000 == 0
  claim if slot_length >= 1s { result == 0s }

  max(max_catch_up - slot_length / 10, 0s).round_up(1ms)
}

// Returns how many slots behind the timetable a cabin may play, which its buffer has to allow for.
// Besides the grace, its wait is rounded up, and is counted from when its ticket arrives.
pub fn lag_slots(slot_length: SlotLength) -> Size {
  (grace(slot_length) + 1ms + max_ticket_delay).ms().ceil_div(slot_length.ms())
}

// - `slot_began`: when the slot that's on the air was due to begin.
// - `due`: how far into that slot the transmitter's next job is due.
// - `put_off`: how far the timetable has been put off in all.
pub type Pace {
  pub readonly slot_length: SlotLength,
  pub readonly slot_began: MonotonicTime,
  pub readonly due: Duration,
  pub readonly put_off: Duration = 0s,
}
  claim 0s <= @due <= @slot_length

  // A round of pieces can be 100 ms late, and still be sent before its segments play.
  claim if @is_sending() { @due + 100ms < @slot_length + grace(@slot_length) }

// The job that's due is a round of pieces, and not the next slot.
pub spec fn Pace.is_sending(self) -> Bool { @due < @slot_length }

pub spec fn Pace.can_catch_up(self, now: MonotonicTime) -> Bool {
  now - @slot_began <= @due + 100ms
}

// No segment of the slot that's on the air has begun to play yet.
pub spec fn Pace.is_in_time(self, now: MonotonicTime) -> Bool {
  now - @slot_began < @slot_length + grace(@slot_length)
}

// The slot on the air began at least `step` after the earlier one did, and whatever it's later than
// that has been added to `put_off`.
pub spec fn Pace.follows(self, earlier: Pace, step: Duration) -> Bool {
  @slot_began >= earlier.slot_began + step
    and @put_off >= earlier.put_off + (@slot_began - earlier.slot_began - step)
}

// The next slot is due at once.
pub fn new(slot_length: SlotLength, now: MonotonicTime) -> Pace {
  Pace { slot_length, slot_began: now - slot_length, due: slot_length }
}

// Notes that the last job is done, and returns how long to wait for one of the slot's rounds of
// pieces. They're spread over nine tenths of the slot, which leaves the rest for the last piece to
// reach the cabin.
pub fn Pace.until_round(edit self, round: Int, rounds: Int, now: MonotonicTime) -> Duration {
  require 0 <= round < rounds

  @keep_up(now)
  @due = @slot_length * (9 * round) / (10 * rounds)
  @until_due(now)
}

// Notes that the last job is done, and returns how long to wait for the next slot.
pub fn Pace.until_next_slot(edit self, now: MonotonicTime) -> Duration {
  @keep_up(now)
  @due = @slot_length
  @until_due(now)
}

pub fn Pace.begin_slot(edit self, now: MonotonicTime) {
  @keep_up(now)
  @slot_began += @slot_length
  @due = 0s
}

// Puts the timetable off if the job that's due is too late to be made up. A job is judged when it's
// done, since the server can be held up while it sleeps or sends.
pub fn Pace.keep_up(edit self, now: MonotonicTime) {
  claim @can_catch_up(now)
  claim if (old self).can_catch_up(now) { self == old self }

  late = now - @slot_began - @due
  if late > max_catch_up {
    @slot_began += late
    @put_off += late
  }
}

// Returns how far the timetable has got, which is `now` less all that it has been put off by. It
// can't get past a job that hasn't been done, so it stands still while one is overdue.
pub fn Pace.timetable_time(self, now: MonotonicTime) -> MonotonicTime {
  min(now, @due_at()) - @put_off
}

// When the transmitter's next job is due.
pub fn Pace.due_at(self) -> MonotonicTime { @slot_began + @due }

fn Pace.until_due(self, now: MonotonicTime) -> Duration { max(@due - (now - @slot_began), 0s) }
