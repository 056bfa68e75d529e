// The channels, what each one carries, and the plans that rely on them.
import ./plan { Leg, Plan }
import ./timetable { Timetable }

pub data Airing { movie: Size, segment: Int }

// What each channel carries in one slot, which is one segment or nothing.
pub data Lineup { slot: Size, airings: List<Airing?> }

data Duty { movie: Size, layer: Size }

// A channel that's taken from a movie goes on with its duty until the slot `booked_until`, for the
// plans that already name it.
data Channel { duty: Duty? = none, booked_until: Int = 0 }

// - `slot`: the first slot that hasn't been lined up yet.
// - `max_gap`: the most slots that may pass between two starts of a movie.
// - `layers`: for each movie, the channels that new plans use, from layer 0 up. A movie that has
//   been withdrawn has none.
// - `issued`: every plan so far.
pub type Carousel {
  pub readonly slot: Size,
  pub readonly max_gap: Int,
  pub readonly timetables: List<Timetable>,
  pub readonly layers: List<List<Size>>,
  channels: List<Channel>,
  pub readonly issued: ProofOnly<List<Plan>>,
}
  claim @layers.size == @timetables.size
  claim every movie, numbers in @layers {
    if @offers(movie) { @timetables[movie].is_enough(numbers.size, @max_gap) }
  }
  claim every channel in @channels { has_real_duty(channel, @timetables) }
  claim every movie, numbers in @layers { carry_layers(@channels, numbers, movie) }
  claim every plan in @issued {
    every leg in plan.legs { is_kept(plan, leg, @slot, @channels, @timetables) }
  }

  // A channel is only booked for as long as a plan needs it.
  claim every number, channel in @channels {
    if channel.booked_until > @slot {
      channel.duty is some(duty) and @is_needed(number, duty.movie, channel.booked_until - 1)
    }
  }

  // No plan is forgotten, no movie is recut, and no slot is skipped or repeated.
  claim every method {
    every plan in old @issued { @issued.has(plan) }
  }
  claim every method { @timetables == old @timetables and @max_gap == old @max_gap }
  claim every method { @channel_count() == old @channel_count() }
  claim every method except [next_lineup] { @slot == old @slot }

  // No movie is left without channels unless it's withdrawn, and none comes back.
  claim every method except [withdraw] {
    every movie in 0..@timetables.size { @offers(movie) == (old self).offers(movie) }
  }

spec fn has_real_duty(channel: Channel, timetables: [Timetable]) -> Bool {
  if channel.duty is some(duty) {
    duty.movie < timetables.size and duty.layer < timetables[duty.movie].max_depth()
  }
}

spec fn carry_layers(channels: [Channel], numbers: [Size], movie: Int) -> Bool {
  every layer, number in numbers {
    number < channels.size
      and channels[number].duty is some(duty)
      and duty.movie == movie
      and duty.layer == layer
  }
}

// The leg is over, or else its channel carries it and is booked until it ends.
spec fn is_kept(
  plan: Plan,
  leg: Leg,
  slot: Int,
  channels: [Channel],
  timetables: [Timetable],
) -> Bool {
  end = plan.start + leg.size()
  if end <= slot { return true }
  leg.channel < channels.size
    and channels[leg.channel].booked_until >= end
    and channels[leg.channel].duty is some(duty)
    and duty.movie == plan.movie
    and duty.movie < timetables.size
    and timetables[duty.movie].carries(duty.layer, plan.start, leg.first, leg.end)
}

// Some plan for the movie has a leg on the channel that isn't over before that slot.
pub spec fn Carousel.is_needed(self, channel: Int, movie: Int, slot: Int) -> Bool {
  any plan in @issued {
    plan.movie == movie
      and any leg in plan.legs { leg.channel == channel and slot < plan.start + leg.size() }
  }
}

// `shares` says how many channels each movie gets.
pub fn new(
  take timetables: List<Timetable>,
  shares: [Size],
  channel_count: Size,
  max_gap: Int,
) -> Carousel {
  require shares.size == timetables.size and shares.sum() <= channel_count
  require every movie, share in shares { timetables[movie].is_enough(share, max_gap) }
  claim result.max_gap == max_gap and result.channel_count() == channel_count
  claim result.timetables == timetables and result.slot == 0
  claim every movie in 0..timetables.size { result.offers(movie) }

  var channels = List<Channel>(), layers = List<List<Size>>()
  for movie, share in shares {
    layers.push(List.filled_by(share, layer => Size(channels.size + layer)))
    channels.append(List.filled_by(share, layer => Channel { duty: Duty { movie, layer } }))
  }

  channels.grow_to(channel_count, Channel {})
  Carousel { slot: 0, max_gap, timetables, layers, channels, issued: proof_only([]) }
}

pub spec fn Carousel.channel_count(self) -> Int { @channels.size }

// Returns false once the movie has been withdrawn.
pub fn Carousel.offers(self, movie: Size) -> Bool { not @layers[movie].is_empty() }

// No new plan can be issued for the movie. Its channels are free once their bookings have run out.
pub fn Carousel.withdraw(edit self, movie: Size) {
  require movie < @timetables.size
  claim every other in 0..@timetables.size {
    @offers(other) == (other != movie and (old self).offers(other))
  }

  @layers[movie].clear()
}

// The plan doesn't start in the next `skipped_slots` slots.
pub fn Carousel.issue(edit self, movie: Size, skipped_slots: Size = 0) -> Plan {
  require movie < @timetables.size
  proved require @offers(movie)
  claim result.movie == movie and @issued == old @issued + [result]

  // The plan starts soon, and has each segment arrive before it must play.
  claim 0 <= result.start - (@slot + skipped_slots) < @max_gap
  claim every segment in 0..@timetables[movie].segment_count { result.supplies_in_time(segment) }

  timetable = @timetables[movie]
  start = timetable.next_start(@layers[movie].size, @slot + skipped_slots)
  plan = Plan { movie, start, legs: legs_from(start, timetable, @layers[movie]) }
  book(edit @channels, plan)
  @issued = proof_only(@issued + [plan])
  plan
}

fn book(edit channels: [Channel], plan: Plan) {
  require every leg in plan.legs { leg.channel < channels.size }
  claim only_extends(old channels, channels)
  claim every leg in plan.legs {
    channels[leg.channel].booked_until >= plan.start + leg.size()
  }

  claim every number, channel in channels {
    channel.booked_until == (old channels)[number].booked_until or any leg in plan.legs {
      leg.channel == number and channel.booked_until == plan.start + leg.size()
    }
  }

  for leg in plan.legs {
    edit channel = channels[leg.channel]
    channel.booked_until = max(channel.booked_until, plan.start + leg.size())
  }
}

spec fn only_extends(before: [Channel], after: [Channel]) -> Bool {
  after.size == before.size and every number, was in before {
    after[number].duty == was.duty and after[number].booked_until >= was.booked_until
  }
}

// Returns the legs in the order that they play.
fn legs_from(start: Size, timetable: Timetable, channels: [Size]) -> List<Leg> {
  require 1 <= channels.size <= timetable.max_depth()
  require timetable.boundary(channels.size - 1, start) == 0
  claim every segment in 0..timetable.segment_count { is_covered(segment, result) }
  claim every leg in result {
    any layer, channel in channels {
      channel == leg.channel and timetable.carries(layer, start, leg.first, leg.end)
    }
  }

  var legs = List<Leg>()
  for layer, channel in reverse channels {
    invariant every segment in 0..timetable.segment_count {
      if layer == 0 or segment < timetable.boundary(layer - 1, start) { is_covered(segment, legs) }
    }

    span = timetable.span(layer, start)
    if span.first < span.end { legs.push(Leg { channel, first: span.first, end: span.end }) }
  }

  legs
}

spec fn is_covered(segment: Int, legs: [Leg]) -> Bool {
  any leg in legs { leg.has(segment) }
}

pub fn Carousel.next_lineup(edit self) -> Lineup {
  // Each slot is lined up just once, with one entry for each channel.
  claim result.slot == old @slot and @slot == result.slot + 1
  claim result.airings.size == @channel_count()

  // No plan is let down, however long ago it was issued.
  claim every plan in @issued { result.serves(plan) }

  // A withdrawn movie is only aired for the plans that were issued before.
  claim every channel, entry in result.airings {
    if entry is some(airing) and not @offers(airing.movie) {
      @is_needed(channel, airing.movie, result.slot)
    }
  }

  lineup = Lineup { slot: @slot, airings: @channels.map(channel => @airing_on(channel)) }
  @slot += 1
  lineup
}

// The lineup has all that the plan expects in its slot, on the channels that the plan named.
pub spec fn Lineup.serves(self, plan: Plan) -> Bool {
  every leg in plan.legs { delivers(self, plan, leg) }
}

spec fn delivers(lineup: Lineup, plan: Plan, leg: Leg) -> Bool {
  every segment in leg.first..leg.end {
    if plan.arrival_slot(leg, segment) == lineup.slot {
      lineup.airings.get(leg.channel) is some(some(airing))
        and airing.movie == plan.movie
        and airing.segment == segment
    }
  }
}

fn Carousel.airing_on(self, channel: Channel) -> Airing? {
  if @is_free(channel) { return none }
  Duty { movie, layer } = try channel.duty
  Airing { movie, segment: try @timetables[movie].segment_at(layer, @slot) }
}

// Each movie on offer has enough channels to start often enough, and the others have none.
pub spec fn Carousel.accepts(self, shares: [Size]) -> Bool {
  shares.size == @timetables.size and every movie, share in shares {
    if @offers(movie) { @timetables[movie].is_enough(share, @max_gap) } else { share == 0 }
  }
}

// Moves toward giving each movie its share of the channels. A movie loses a channel at once, but
// another can't have it until its bookings have run out, so call this again in each slot.
pub fn Carousel.reassign(edit self, shares: [Size]) {
  proved require @accepts(shares)

  for movie, share in shares { @layers[movie].truncate(share) }
  for movie, share in shares {
    while @layers[movie].size < share and @add_layer(movie) {}
  }
}

// Returns false if no channel is free yet.
fn Carousel.add_layer(edit self, movie: Size) -> Bool {
  require movie < @layers.size and 1 <= @layers[movie].size < @timetables[movie].max_depth()

  // A channel that still has this duty can be taken back even while it's booked.
  duty = Duty { movie, layer: @layers[movie].size }
  number = @channels.find_where(channel => channel.duty == duty)
    else @channels.find_where(channel => @is_free(channel))
    else return false
  @channels[number].duty = duty
  @layers[movie].push(number)
  true
}

fn Carousel.is_free(self, channel: Channel) -> Bool {
  is_in_use = channel.duty is some(duty) and duty.layer < @layers[duty.movie].size
  not is_in_use and channel.booked_until <= @slot
}
