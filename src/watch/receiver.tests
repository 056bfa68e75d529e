// Segment 0 is on channel 7 in slot 10. Segments 1 and 2 are on channel 3, in slots 10 and 11.
const ticket = Ticket {
  run: 1,
  movie: 2,
  start_slot: 10,
  slot_ms: 1000,
  wait_ms: 3000,
  buffer_bytes: 12,
  legs: [
    wire.Leg { channel: 7, first_segment: 0, segment_count: 1 },
    wire.Leg { channel: 3, first_segment: 1, segment_count: 2 },
  ],
}

// Returns the two halves of a segment.
fn halves(slot: u64, channel: u16, segment: u32, text: Str) -> List<Piece> {
  [u32(0), 2].map(offset => Piece {
    run: 1,
    slot,
    channel,
    movie: 2,
    segment,
    segment_size: 4,
    segment_checksum: crc.crc32(0, text),
    offset,
    bytes: text.bytes[offset..offset + 2],
  })
}

fn stream() -> List<Piece> {
  halves(10, 7, 0, "once") + halves(10, 3, 1, "upon") + halves(11, 3, 2, "time")
}

fn shown(pieces: [Piece]) -> Text {
  now = Clock.monotonic()
  var receiver = new(ticket, now), screen = ""
  for piece in pieces {
    receiver.accept(piece, now)
    while receiver.next_outcome(now) is some(outcome) {
      screen.add(match outcome {
        :whole(bytes) => "{bytes.utf8_lossy()} "
        :lost(segment) => "lost-{segment} "
      })
    }
  }

  screen
}

test "pieces may come in any order, and more than once" (early: [u8]) {
  pieces = stream()
  expect shown(early.map(at => pieces[at % 6]) + pieces) == "once upon time "
}

test "a segment is lost only once the slot in which it plays is over" {
  without_first = stream()[1..]
  expect shown(without_first) == ""
  expect shown(without_first + halves(12, 0, 9, "next")) == "lost-0 upon time "
}

test "in silence, a segment is lost half a minute after the slot in which it plays" {
  told_at = Clock.monotonic()
  var receiver = new(ticket, told_at)

  // The timetable has been put off by an hour, and slot 10 is on the air.
  heard_at = told_at + 1h
  receiver.accept(stream()[0], heard_at)
  expect receiver.next_outcome(heard_at + 32s) is none
  expect receiver.next_outcome(heard_at + 32_001ms) == :lost(0)
  expect receiver.next_outcome(heard_at + 32_001ms) is none
}

test "a damaged segment is never shown" {
  var pieces = stream()
  pieces[2].bytes[0] = 'o'
  expect shown(pieces) == "once lost-1 time "
}

test "a piece that the plan doesn't call for is dropped" {
  wrong = halves(10, 7, 0, "nope")[0]
  stray = each(
    Piece { ..wrong, run: 9, slot: 99 },
    Piece { ..wrong, movie: 9 },
    Piece { ..wrong, channel: 3 },
    Piece { ..wrong, slot: 9 },
    Piece { ..wrong, segment: 1 },
  )
  expect shown([stray] + stream()) == "once upon time "
}
