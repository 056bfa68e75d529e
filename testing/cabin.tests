// A cabin that follows its plan through what the box heard. It's written from PROTOCOL.md's words,
// and shares no code with the viewer's receiver.
import /share/wire { Header, Ticket }
import ./box { Heard }
import ./scene { Film, dial }

pub data Cabin { film: Film, ticket: Ticket, told_at: MonotonicTime }

pub fn join(wanted: Film, number: u16 = 1) -> Cabin {
  try_to_join(wanted, number) else panic("no such movie")
}

// Returns none if the movie isn't on offer.
pub fn try_to_join(wanted: Film, number: u16) -> Cabin? {
  var cabin = dial()
  answer = cabin.answer_to(:plan(number, wanted.title))
  if answer == :refused(:no_such_movie) { return none }
  :plan(ticket) = answer else panic("no plan")
  Cabin { film: wanted, ticket, told_at: Clock.monotonic() }
}

// Returns a cabin with the same plan, which tunes in and plays that much later.
pub fn Cabin.delayed_by(self, delay: Duration) -> Cabin {
  Cabin { ..self, told_at: @told_at + delay }
}

pub fn Cabin.plays_at(self, segment: Int) -> MonotonicTime {
  @told_at + Duration.from_ms(@ticket.wait_ms + segment * @ticket.slot_ms)
}

// The whole movie comes, each piece before its segment has to play, and the buffer is enough.
pub fn Cabin.expect_to_watch(self, heard: [Heard]) {
  segments = @received(heard)
  expect join_pieces(segments) == @film.contents
  for number, parts in segments {
    for one in parts { expect one.at - @plays_at(number) < 0s }
  }

  expect @most_bytes_held(segments) <= @ticket.buffer_bytes
}

// The whole movie comes, however late.
pub fn Cabin.expect_to_miss_nothing(self, heard: [Heard]) {
  expect join_pieces(@received(heard)) == @film.contents
}

// Returns the pieces and spares of each segment in turn. The cabin tunes in when it's told its
// plan.
pub fn Cabin.received(self, heard: [Heard]) -> List<List<Heard>> {
  var segments = List<List<Heard>>()
  for leg in @ticket.legs {
    expect leg.first_segment == segments.size
    var steps = List.filled(leg.segment_count, List<Heard>())
    for one in heard {
      step = Int(one.header.slot) - Int(@ticket.start_slot)
      is_mine = one.header.channel == leg.channel and 0 <= step < leg.segment_count
      if is_mine and one.at > @told_at { steps[step].push(one) }
    }

    segments.append(steps)
  }

  segments
}

fn join_pieces(segments: [List<Heard>]) -> List<u8> {
  segments.join([]).filter(one => one.is_piece()).flat_map(one => one.bytes)
}

// A segment takes up all of its room, and its spares' too, from when its first piece comes until it
// has been played.
pub fn Cabin.most_bytes_held(self, segments: [List<Heard>]) -> Int {
  var changes = List<(MonotonicTime, Int)>(), held = 0, most = 0
  for number, parts in segments {
    spare_bytes = parts.filter(one => one.is_spare()).sum(one => one.bytes.size)
    room = Int(parts[0].header.label.size) + spare_bytes
    changes.push((parts[0].at, room))
    changes.push((@plays_at(number + 1), -room))
  }

  for (_, change) in changes.sorted() {
    held += change
    most = max(most, held)
  }

  most
}

// The plan is for that movie, and isn't done with that channel in that slot.
pub fn Cabin.still_needs(self, header: Header) -> Bool {
  @ticket.movie == header.movie
    and @ticket.legs.any(
      leg => leg.channel == header.channel and header.slot < @ticket.start_slot + leg.segment_count
    )
}
