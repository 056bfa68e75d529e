// The state that the desk and the transmitter share. It ties the carousel's slots to the clock.
import addr
import error
import net
import shared_state { SharedState, Visitor }
import /share/repair { Strength }
import ./carousel { Carousel, Lineup }
import ./cut { Cut }
import ./lease_clock { LeaseClock }
import ./library { Movie }
import ./pace { Pace, SlotLength }
import ./plan { Plan }
import ./popularity { Popularity }
import ./shares
import ./subscriptions { Subscriptions }
import ./timetable

// A slot is lined up while the one before it is on the air, so a new plan can't start in either of
// those. That also gives the cabin at least a whole slot to tune in.
const lead_slots = 2

// How often the channels are divided afresh.
const division_interval = 1m

pub type ChannelCount = Int where 1 <= it <= 1024

pub type MaxWait = Duration where 0s < it <= 24h

// Slots are counted afresh each time that the server starts, so `run` is a random number that tells
// one start from another.
pub data Settings {
  run: u32,
  box: addr.Addr,
  channel_count: ChannelCount,
  slot_length: SlotLength,
  max_wait: MaxWait,
  repair: Strength,
}

// Returns the longest wait for a movie that starts once in every `gap` slots.
fn Settings.longest_wait(self, gap: Int) -> Duration {
  @slot_length * (gap + lead_slots) + pace.grace(@slot_length)
}

// `wait` is the time until the movie begins to play.
pub data Admission { plan: Plan, wait: Duration, buffer_bytes: Size }

pub shared port Shared = SharedState<Station>

pub type Station {
  pub readonly settings: Settings,
  pub readonly cuts: List<Cut>,
  pub readonly carousel: Carousel,
  subscriptions: Subscriptions,
  lease_clock: LeaseClock,
  pub readonly pace: Pace,
  popularity: Popularity,
  least_shares: List<Size>,
  shares: List<Size>,
  minute_began: MonotonicTime,
  is_division_due: Bool = false,
}
  claim (@carousel.max_gap + lead_slots) * @settings.slot_length.micros()
    <= (@settings.max_wait - pace.grace(@settings.slot_length)).micros()

  // However the channels are divided, every movie on offer has enough of them.
  claim @carousel.accepts(@least_shares) and @carousel.accepts(@shares)
  claim @carousel.channel_count() == @settings.channel_count
  claim @pace.slot_length == @settings.slot_length
  claim @cuts.size == @carousel.timetables.size
  claim every movie, cut in @cuts {
    @carousel.timetables[movie].segment_count == cut.segment_count
  }

  // No plan is forgotten, no movie is recut, and no slot is skipped or repeated.
  claim every method {
    every plan in old @carousel.issued { @carousel.issued.has(plan) }
  }
  claim every method { @cuts == old @cuts and @settings == old @settings }
  claim every method except [begin_slot] { @carousel.slot == old @carousel.slot }

  // A movie stays on offer until it's withdrawn.
  claim every method except [withdraw] {
    every movie in 0..@cuts.size { @offers(movie) == (old self).offers(movie) }
  }

  // No number of requests for plans can touch a subscription.
  claim every method except [subscribe, unsubscribe] {
    identical(@subscriptions, old @subscriptions)
  }

  // Whatever is done, a movie that has been withdrawn never gets another plan.
  claim every method {
    every plan in @carousel.issued {
      (old @carousel.issued).has(plan) or (old self).offers(plan.movie)
    }
  }

  // No slot's time is ever brought forward, or put back without that being counted for the log.
  claim every method except [begin_slot] { @pace.follows(old @pace, 0s) }

// The microseconds from `now` until a slot begins, unless the timetable is put off meanwhile.
spec fn Station.until_slot(self, slot: Int, now: MonotonicTime) -> Int {
  on_air = @carousel.slot - lead_slots
  (slot - on_air) * @settings.slot_length.micros() - (now - @pace.slot_began).micros()
}

// Fails unless there are enough channels to keep every movie's wait within the limit.
pub fn new(movies: [Movie], settings: Settings, now: MonotonicTime) -> Station {
  claim if succeeds {
    result.settings == settings and result.cuts == movies.map(movie => movie.cut)
  }

  claim if succeeds {
    every movie in 0..movies.size { result.offers(movie) }
  }

  time_for_slots = settings.max_wait - pace.grace(settings.slot_length)
  max_gap = time_for_slots.micros().floor_div(settings.slot_length.micros()) - lead_slots
  timetables = movies.map(movie => timetable.new(movie.cut.segment_count))
  var least_shares = List<Size>()
  for number, movie in movies {
    least_shares.push(shares.least(timetables[number], max_gap) else {
      shortest = settings.longest_wait(timetables[number].shortest_gap())
      fail error.other("{movie.title} needs a --max-wait of at least {shortest}")
    })
  }

  needed = least_shares.sum()
  if needed > settings.channel_count {
    fail error.other("these movies need {needed} channels, or a longer --max-wait")
  }

  no_viewers = List.filled(movies.size, Size(0))
  first_shares = shares.divide(timetables, least_shares, no_viewers, settings.channel_count)
  Station {
    settings,
    cuts: movies.map(movie => movie.cut),
    carousel: carousel.new(timetables, first_shares, settings.channel_count, max_gap),
    subscriptions: subscriptions.new(),
    lease_clock: lease_clock.new(now),
    pace: pace.new(settings.slot_length, now),
    popularity: popularity.new(),
    least_shares,
    shares: first_shares,
    minute_began: now,
  }
}

pub fn Station.visit_tables(edit self, edit visitor: Visitor) {
  @popularity.visit_tables(edit visitor)
}

// Notes that a slot has gone on the air, and returns the lineup of the one after it.
pub fn Station.begin_slot(edit self, now: MonotonicTime) -> Lineup {
  claim result.slot == old @carousel.slot and @carousel.slot == result.slot + 1
  claim @pace.follows(old @pace, @settings.slot_length)
  claim if (old @pace).can_catch_up(now) { @pace.put_off == old @pace.put_off }
  claim result.airings.size == @settings.channel_count

  // No plan that a cabin was ever given is let down, however the channels have been divided since.
  claim every plan in old @carousel.issued { result.serves(plan) }

  // A withdrawn movie is only on a channel that one of its plans isn't done with.
  claim every channel, entry in result.airings {
    if entry is some(airing) and not @offers(airing.movie) {
      @carousel.is_needed(channel, airing.movie, result.slot)
    }
  }

  @pace.begin_slot(now)
  if now - @minute_began >= division_interval {
    @minute_began = now
    @is_division_due = true
  }

  if @is_division_due { @divide_channels(now) }
  @carousel.reassign(@shares)
  @carousel.next_lineup()
}

pub fn Station.until_round(edit self, round: Int, rounds: Int, now: MonotonicTime) -> Duration {
  require 0 <= round < rounds
  claim @pace.is_sending()
  claim if (old @pace).can_catch_up(now) { @pace.put_off == old @pace.put_off }

  // The round before this one was sent in time, by the timetable as it now stands.
  claim if (old @pace).is_sending() { @pace.is_in_time(now) }

  @pace.until_round(round, rounds, now)
}

pub fn Station.until_next_slot(edit self, now: MonotonicTime) -> Duration {
  claim if (old @pace).can_catch_up(now) { @pace.put_off == old @pace.put_off }

  // The slot's last round was sent in time, by the timetable as it now stands.
  claim if (old @pace).is_sending() { @pace.is_in_time(now) }

  @pace.until_next_slot(now)
}

fn Station.divide_channels(edit self, now: MonotonicTime) {
  viewers = @popularity.viewers(@shares.size, now)
  @shares = shares.divide(@carousel.timetables, @least_shares, viewers, @settings.channel_count)
  @is_division_due = false
}

pub fn Station.offers(self, movie: Size) -> Bool { @carousel.offers(movie) }

// Returns the movies that haven't been withdrawn, in order.
pub fn Station.on_offer(self) -> List<Size> {
  claim every movie in 0..@cuts.size { result.has(movie) == @offers(movie) }

  List.filled_by(@cuts.size, movie => Size(movie)).filter(movie => @offers(movie))
}

// Returns false if the movie had been withdrawn already. Plans that were issued for it still hold.
pub fn Station.withdraw(edit self, movie: Size) -> Bool {
  require movie < @cuts.size
  claim every other in 0..@cuts.size {
    @offers(other) == (other != movie and (old self).offers(other))
  }

  claim result == (old self).offers(movie)
  claim if not result { identical(self, old self) }

  if not @offers(movie) { return false }
  @carousel.withdraw(movie)
  @least_shares[movie] = shares.withdrawn
  @shares[movie] = shares.withdrawn

  // This is left for the next slot, or a burst of withdrawals could hold up the pieces.
  @is_division_due = true
  true
}

pub fn Station.admit(edit self, cabin: u16, movie: Size, now: MonotonicTime) -> Admission {
  require movie < @cuts.size
  proved require @offers(movie)
  claim @settings.slot_length * 2 < result.wait <= @settings.max_wait
  claim if (old @pace).can_catch_up(now) { @pace.put_off == old @pace.put_off }

  // The wait is up exactly when the slot in which segment 0 plays has begun, and its grace is over.
  // The condition only rules out a clock that goes backward.
  claim if now >= old @pace.slot_began {
    result.wait.micros()
      == @until_slot(result.plan.play_slot(0), now) + pace.grace(@settings.slot_length).micros()
  }

  // No segment plays until the slot that brings it is over, with its grace.
  claim if now >= old @pace.slot_began {
    every leg in result.plan.legs {
      every segment in leg.first..leg.end {
        @until_slot(result.plan.arrival_slot(leg, segment) + 1, now)
            + pace.grace(@settings.slot_length).micros()
          <= result.wait.micros() + segment * @settings.slot_length.micros()
      }
    }
  }

  // The cabin has a whole slot to tune in, however far behind the server is.
  claim @until_slot(result.plan.start, now) > @settings.slot_length.micros()

  // The plan is remembered, and all of its slots are still to be lined up, so each will serve it.
  claim @carousel.issued.has(result.plan) and result.plan.start >= @carousel.slot

  // It brings the whole of the movie that was asked for, each segment before it must play.
  claim result.plan.movie == movie
  claim every segment in 0..@cuts[movie].segment_count { result.plan.supplies_in_time(segment) }

  // The buffer is enough, in bytes, for a cabin that keeps every spare and plays each segment after
  // its grace, even if its wait was rounded up by a millisecond and its ticket took 100 ms longer
  // than the pieces do.
  spec slot = (old @settings).slot_length
  spec lag = (pace.grace(slot).ms() + 1 + 100).ceil_div(slot.ms())
  claim result.plan.fits_in(result.buffer_bytes, @cuts[movie], @settings.repair, lag)

  @popularity.note(cabin, movie, now)

  // After a hold-up, a request may be answered before the transmitter has noticed it.
  @pace.keep_up(now)
  elapsed = max(now - @pace.slot_began, 0s)

  // Slots that are overdue go out in a burst, which would leave the cabin no time to tune in.
  plan = @carousel.issue(movie, skipped_slots: elapsed / @settings.slot_length)
  slots = plan.play_slot(0) - @carousel.slot + lead_slots
  Admission {
    plan,
    wait: @settings.slot_length * slots - elapsed + pace.grace(@settings.slot_length),
    buffer_bytes: plan.buffer_bytes(
      @cuts[movie],
      @settings.repair,
      lag: pace.lag_slots(@settings.slot_length),
    ),
  }
}

pub fn Station.channels_of(self, movie: Size) -> Size { @carousel.layers[movie].size }

pub fn Station.longest_wait(self, movie: Size) -> Duration {
  @settings.longest_wait(@carousel.timetables[movie].gap(@channels_of(movie)))
}

// Tells the leases' clock that the server isn't being held up.
pub fn Station.check_in(edit self, now: MonotonicTime) { @lease_clock.check_in(@pace, now) }

fn Station.lease_time(self, now: MonotonicTime) -> MonotonicTime { @lease_clock.time(@pace, now) }

// Returns false if there's no room.
pub fn Station.subscribe(edit self, caller: net.Peer, now: MonotonicTime) -> Bool {
  spec time = (old @lease_clock).time(old @pace, now)
  claim if (old @subscriptions).is_live(caller, time) { result }
  claim @subscriptions.keeps_others(old @subscriptions, caller, time)

  @subscriptions.add(caller, @lease_time(now))
}

pub fn Station.unsubscribe(edit self, caller: net.Peer) {
  claim every time: MonotonicTime {
    not @subscriptions.is_live(caller, time)
      and @subscriptions.keeps_others(old @subscriptions, caller, time)
  }

  @subscriptions.remove(caller)
}

pub fn Station.subscribers(self, now: MonotonicTime) -> List<net.Peer> {
  claim every caller: net.Peer {
    result.has(caller) == @subscriptions.is_live(caller, @lease_clock.time(@pace, now))
  }

  @subscriptions.current(@lease_time(now))
}

pub fn Station.is_box_awaited(self, now: MonotonicTime) -> Bool {
  @subscriptions.is_box_awaited(@lease_time(now))
}
