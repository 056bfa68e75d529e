// The clock that subscriptions' leases are timed by. The server can't hear a renewal while it's
// held up, so this clock stands still meanwhile.
//
// It follows the timetable's time, which leaves out any hold-up that makes a job overdue. But two
// jobs can be a minute apart, and the timetable doesn't notice a hold-up between them. So the
// server also checks in each second, and this clock stops if it stays away.
import ./pace { Pace }

pub const check_in_interval = 1s

// If the server hasn't checked in for longer than this, it's being held up.
const max_absence = 2s

// - `checked_in`: the timetable's time at the last check-in.
// - `missed`: how much of the timetable's time this clock has stood still for.
pub type LeaseClock { checked_in: MonotonicTime, missed: Duration = 0s }

pub fn new(now: MonotonicTime) -> LeaseClock { LeaseClock { checked_in: now } }

pub fn LeaseClock.time(self, pace: Pace, now: MonotonicTime) -> MonotonicTime {
  min(pace.timetable_time(now), @checked_in + max_absence) - @missed
}

pub fn LeaseClock.check_in(edit self, pace: Pace, now: MonotonicTime) {
  // The time carries on from where it was, and no hold-up can add over two seconds to it.
  claim @time(pace, now) == (old self).time(pace, now)
  claim every later_pace: Pace {
    every later: MonotonicTime { @time(later_pace, later) <= @time(pace, now) + 2s }
  }

  arrived = pace.timetable_time(now)
  @missed += max(arrived - @checked_in - max_absence, 0s)
  @checked_in = arrived
}
