// A cabin that does as its plan says. It's written from README.md's words.
type Viewer { plan: Plan, length: Size, held: Set<Int> = Set(), most_held: Size = 0 }

fn Viewer.live_through(edit self, lineup: Lineup) {
  elapsed = lineup.slot - @plan.start

  // A segment has to be whole before the slot in which it plays.
  playing = elapsed - 1
  if 0 <= playing < @length { expect @held.has(playing) }

  for leg in @plan.legs {
    if not (0 <= elapsed < leg.end - leg.first) { continue }
    expect lineup.airings[leg.channel]
      == Airing { movie: @plan.movie, segment: leg.first + elapsed }
    expect @held.add(leg.first + elapsed)
  }

  @most_held = max(@most_held, @held.size)
  @held.swap_remove(playing)
}

// The buffer that the plan named was exactly enough.
fn Viewer.has_finished(self) -> Bool { @held.is_empty() and @most_held == @plan.buffer_segments() }

fn Carousel.admit(edit self, movie: Size) -> Viewer {
  plan = @issue(movie)
  expect @slot <= plan.start < @slot + @max_gap
  Viewer { plan, length: @timetables[movie].segment_count }
}

fn Carousel.run(edit self, slots: Int, edit viewers: [Viewer]) {
  for _ in 0..slots {
    lineup = @next_lineup()
    for edit viewer in viewers { viewer.live_through(lineup) }
  }
}

test "a plan names the movie's own channels" {
  var carousel = new([timetable.new(4), timetable.new(8)], [1, 3], 5, max_gap: 4)
  for _ in 0..5 { _ = carousel.next_lineup() }
  expect carousel.issue(0)
    == Plan { movie: 0, start: 8, legs: [Leg { channel: 0, first: 0, end: 4 }] }
  expect carousel.issue(1).start == 6
  expect carousel.issue(1).legs == [
    Leg { channel: 3, first: 0, end: 2 },
    Leg { channel: 2, first: 2, end: 6 },
    Leg { channel: 1, first: 6, end: 8 },
  ]
  expect carousel.next_lineup().airings[4] is none
}

test "a cabin can join in any slot" {
  length = each(1, 2, 3, 7, 8, 9, 21)
  movie = timetable.new(length)
  for depth in 1..=movie.max_depth() {
    var carousel = new([movie], [depth], depth, movie.gap(depth)), viewers = List<Viewer>()
    for _ in 0..=movie.gap(1) {
      viewers.push(carousel.admit(0))
      carousel.run(1, edit viewers)
    }

    carousel.run(2 * movie.gap(1) + 1, edit viewers)
    expect viewers.all(viewer => viewer.has_finished())
  }
}

fn Carousel.depths(self) -> List<Size> { @layers.map(numbers => numbers.size) }

test "a channel changes hands only when the last plan is done with it" {
  var carousel = new([timetable.new(8), timetable.new(8)], [2, 1], 3, max_gap: 8)
  _ = carousel.next_lineup()

  // This cabin listens to channel 1 in slots 4 to 7.
  var viewers: List<Viewer> = [carousel.admit(0)]
  while carousel.slot < 8 {
    carousel.reassign([1, 2])
    expect carousel.depths() == [1, 1]
    carousel.run(1, edit viewers)
  }

  carousel.reassign([1, 2])
  expect carousel.layers == [[0], [2, 1]]
}

test "a movie can take back a channel that's still booked" {
  var carousel = new([timetable.new(8), timetable.new(8)], [2, 1], 3, max_gap: 8)
  _ = carousel.next_lineup()
  _ = carousel.issue(0)
  carousel.reassign([1, 2])
  carousel.reassign([2, 1])
  expect carousel.layers == [[0, 1], [2]]
}

test "a withdrawn movie's channel goes to another, or falls silent, once no plan needs it" {
  var carousel = new([timetable.new(8), timetable.new(8)], [3, 1], 4, max_gap: 8)
  _ = carousel.next_lineup()

  // This cabin listens to channel 2 in slots 2 and 3, and to channel 0 in slots 2 to 7.
  var viewer = carousel.admit(0), movies = List<Text>()
  carousel.withdraw(0)
  expect not carousel.offers(0) and carousel.offers(1)
  for _ in 1..=11 {
    carousel.reassign([0, 2])
    lineup = carousel.next_lineup()
    viewer.live_through(lineup)
    movies.push(
      lineup.airings.map(airing => if airing is some(on) { "{on.movie}" } else { "-" }).join("")
    )
  }

  expect viewer.has_finished()
  expect movies.join(" ") == "0101 0101 0101 01-1 01-1 01-1 01-1 -1-1 -1-1 -1-1 -1-1"
}

type Movie = Int where 0 <= it < 3
type Step = join(Movie) | favor(Movie) | pass(u8)

test "plans outlast any reassignment, and each movie gets its share in the end" (steps: [Step]) {
  splits: List<List<Size>> = [[5, 1, 1], [1, 4, 2], [2, 1, 4]]
  var shares = splits[0], viewers = List<Viewer>()
  var carousel =
    new([timetable.new(13), timetable.new(16), timetable.new(7)], shares, 7, max_gap: 16)
  for step in steps {
    match step {
      :join(movie) => viewers.push(carousel.admit(movie))
      :favor(movie) => shares = splits[movie]
      :pass(slots) => carousel.run(slots % 8, edit viewers)
    }

    carousel.reassign(shares)
  }

  // New cabins keep coming, and mustn't hold a channel back.
  for _ in 0..32 {
    for movie in 0..3 { _ = carousel.issue(movie) }
    carousel.run(1, edit viewers)
    carousel.reassign(shares)
  }

  expect carousel.depths() == shares
  expect viewers.all(viewer => viewer.has_finished())
}

type Event = step(Step) | withdraw(Movie)

fn Viewer.still_needs(self, channel: Size, slot: Size) -> Bool {
  @plan.legs.any(leg => leg.channel == channel and slot < @plan.start + leg.end - leg.first)
}

test "plans outlast any withdrawals, and a withdrawn movie is only aired for them" (
  events: [Event],
) {
  splits: List<List<Size>> = [[5, 1, 1], [1, 4, 2], [2, 1, 4]]
  var split = splits[0], withdrawn = Set<Int>(), viewers = List<Viewer>()
  var carousel =
    new([timetable.new(13), timetable.new(16), timetable.new(7)], split, 7, max_gap: 16)
  for event in events + List.filled(8, Event.step(:pass(5))) {
    match event {
      :withdraw(movie) => {
        carousel.withdraw(movie)
        withdrawn.add(movie)
      }
      :step(:join(movie)) => if not withdrawn.has(movie) { viewers.push(carousel.admit(movie)) }
      :step(:favor(movie)) => split = splits[movie]
      :step(:pass(slots)) => for _ in 0..slots % 8 {
        lineup = carousel.next_lineup()
        for edit viewer in viewers { viewer.live_through(lineup) }
        for channel, entry in lineup.airings {
          if entry is some(airing) and withdrawn.has(airing.movie) {
            expect viewers.any(
              viewer => viewer.plan.movie == airing.movie
                and viewer.still_needs(channel, lineup.slot)
            )
          }
        }
      }
    }

    carousel.reassign(less(split, withdrawn))
  }

  expect carousel.depths() == less(split, withdrawn)
  expect viewers.all(viewer => viewer.has_finished())
}

fn less(split: [Size], withdrawn: Set<Int>) -> List<Size> {
  List.filled_by(split.size, movie => if withdrawn.has(movie) { 0 } else { split[movie] })
}
