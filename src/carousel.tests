// A cabin that does as its plan says. It's written from README.md's words.
type Viewer { plan: Plan, length: Size, held: Set<Int> = Set(), most_held: Size = 0 }

fn Viewer.live_through(edit self, lineup: Lineup) {
  elapsed = lineup.slot - @plan.start

  // A segment has to be whole before the slot in which it plays.
  playing = elapsed - 1
  if 0 <= playing < @length { expect @held.has(playing) }

  for leg in @plan.legs {
    if not (0 <= elapsed < leg.end - leg.first) { continue }
    expect lineup.airings[leg.channel]
      == Airing { movie: @plan.movie, segment: leg.first + elapsed }
    expect @held.add(leg.first + elapsed)
  }

  @most_held = max(@most_held, @held.size)
  @held.swap_remove(playing)
}

// The buffer that the plan named was exactly enough.
fn Viewer.has_finished(self) -> Bool { @held.is_empty() and @most_held == @plan.buffer_segments() }

fn Carousel.admit(edit self, movie: Size) -> Viewer {
  plan = @issue(movie)
  expect @slot <= plan.start < @slot + @max_gap
  Viewer { plan, length: @timetables[movie].segment_count }
}

fn Carousel.run(edit self, slots: Int, edit viewers: [Viewer]) {
  for _ in 0..slots {
    lineup = @next_lineup()
    for edit viewer in viewers { viewer.live_through(lineup) }
  }
}

test "a plan names the movie's own channels" {
  var carousel = new([timetable.new(4), timetable.new(8)], [1, 3], 5, max_gap: 4)
  for _ in 0..5 { _ = carousel.next_lineup() }
  expect carousel.issue(0)
    == Plan { movie: 0, start: 8, legs: [Leg { channel: 0, first: 0, end: 4 }] }
  expect carousel.issue(1).start == 6
  expect carousel.issue(1).legs == [
    Leg { channel: 3, first: 0, end: 2 },
    Leg { channel: 2, first: 2, end: 6 },
    Leg { channel: 1, first: 6, end: 8 },
  ]
  expect carousel.next_lineup().airings[4] is none
}

test "a cabin can join in any slot" {
  length = each(1, 2, 3, 7, 8, 9, 21)
  movie = timetable.new(length)
  for depth in 1..=movie.max_depth() {
    var carousel = new([movie], [depth], depth, movie.gap(depth)), viewers = List<Viewer>()
    for _ in 0..=movie.gap(1) {
      viewers.push(carousel.admit(0))
      carousel.run(1, edit viewers)
    }

    carousel.run(2 * movie.gap(1) + 1, edit viewers)
    expect viewers.all(viewer => viewer.has_finished())
  }
}
