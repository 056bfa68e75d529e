import /share/repair

// Segment 0 is on channel 7 in slot 10. Segments 1 and 2 are on channel 3, in slots 10 and 11.
const ticket = Ticket {
  run: 1,
  movie: 2,
  start_slot: 10,
  slot_ms: 1000,
  wait_ms: 3000,
  buffer_bytes: 12,
  legs: [
    wire.Leg { channel: 7, first_segment: 0, segment_count: 1 },
    wire.Leg { channel: 3, first_segment: 1, segment_count: 2 },
  ],
}

fn label_of(bytes: [u8]) -> Label {
  Label { size: u32(bytes.size), checksum: crc.crc32(0, bytes) }
}

// Returns the two halves of a segment.
fn halves(slot: u64, channel: u16, segment: u32, text: Str) -> List<Piece> {
  header = Header { run: 1, slot, channel, movie: 2, segment, label: label_of(text) }
  [u32(0), 2].map(offset => Piece { header, offset, bytes: text.bytes[offset..offset + 2] })
}

fn stream() -> List<Piece> {
  halves(10, 7, 0, "once") + halves(10, 3, 1, "upon") + halves(11, 3, 2, "time")
}

fn shown(pieces: [Piece]) -> Text {
  now = Clock.monotonic()
  var receiver = new(ticket, now), screen = ""
  for piece in pieces {
    receiver.accept(piece, now)
    while receiver.next_outcome(now) is some(outcome) {
      screen.add(match outcome {
        :whole(bytes) => "{bytes.utf8_lossy()} "
        :rebuilt(bytes) => "rebuilt-{bytes.utf8_lossy()} "
        :lost(segment) => "lost-{segment} "
      })
    }
  }

  screen
}

test "pieces may come in any order, and more than once" (early: [u8]) {
  pieces = stream()
  expect shown(early.map(at => pieces[at % 6]) + pieces) == "once upon time "
}

test "a segment is lost only once the slot in which it plays is over" {
  without_first = stream()[1..]
  expect shown(without_first) == ""
  expect shown(without_first + halves(12, 0, 9, "next")) == "lost-0 upon time "
}

test "with short slots, a segment is lost only 200 ms after the slot that brings it" {
  (slot_ms, first_too_late) = each((u32(10), u64(31)), (40, 16), (199, 13), (200, 12))
  now = Clock.monotonic()
  var receiver = new(Ticket { ..ticket, slot_ms }, now)
  receiver.accept(halves(first_too_late - 1, 0, 9, "next")[0], now)
  expect receiver.next_outcome(now) is none
  receiver.accept(halves(first_too_late, 0, 9, "next")[0], now)
  expect receiver.next_outcome(now) == :lost(0)
}

test "in silence, a segment is lost half a minute after the slot in which it plays" {
  told_at = Clock.monotonic()
  var receiver = new(ticket, told_at)

  // The timetable has been put off by an hour, and slot 10 is on the air.
  heard_at = told_at + 1h
  receiver.accept(stream()[0], heard_at)
  expect receiver.next_outcome(heard_at + 32s) is none
  expect receiver.next_outcome(heard_at + 32_001ms) == :lost(0)
  expect receiver.next_outcome(heard_at + 32_001ms) is none
}

test "a damaged segment is never shown" {
  var pieces = stream()
  pieces[2].bytes[0] = 'o'
  expect shown(pieces) == "once lost-1 time "
}

test "a piece that the plan doesn't call for is dropped" {
  wrong = halves(10, 7, 0, "nope")[0]
  stray = each(
    Header { ..wrong.header, run: 9, slot: 99 },
    Header { ..wrong.header, movie: 9 },
    Header { ..wrong.header, channel: 3 },
    Header { ..wrong.header, slot: 9 },
    Header { ..wrong.header, segment: 1 },
  )
  expect shown([Piece { ..wrong, header: stray }] + stream()) == "once upon time "
}

fn first_header(bytes: [u8]) -> Header {
  Header { run: 1, slot: 10, channel: 7, movie: 2, segment: 0, label: label_of(bytes) }
}

// Returns segment 0's pieces, as the server cuts them.
fn pieces_of(bytes: [u8]) -> List<Piece> {
  List.filled_by(bytes.size.ceil_div(1400), at => Piece {
    header: first_header(bytes),
    offset: u32(at * 1400),
    bytes: bytes[at * 1400..].first_items(1400),
  })
}

fn spares_of(bytes: [u8]) -> List<Spare> {
  (header, made) = (first_header(bytes), repair.spares_for(bytes, 4))
  List.filled_by(made.size, number => Spare { header, number: u32(number), bytes: made[number] })
}

// It has six pieces and four spares.
const opening = List.filled_by(7500, at => u8(at % 251))

// The spares come first, a second before segment 0 plays. It waits until then for the outcomes.
fn outcomes(early: [Spare], pieces: [Piece]) -> List<Outcome> {
  now = Clock.monotonic()
  var receiver = new(ticket, now - 2s), found = List<Outcome>()
  for spare in early {
    receiver.accept_spare(spare)
    while receiver.next_outcome(now) is some(outcome) { found.push(outcome) }
  }

  for piece in pieces {
    receiver.accept(piece, now)
    while receiver.next_outcome(now) is some(outcome) { found.push(outcome) }
  }

  if receiver.wakes_at(now) is some(later) and receiver.next_outcome(later) is some(outcome) {
    found.push(outcome)
  }

  found
}

type Place = Int where 0 <= it < 10

test "a segment is shown once, when any six of its ten datagrams have come" (order: [Place]) {
  now = Clock.monotonic()
  (pieces, extras) = (pieces_of(opening), spares_of(opening))
  var receiver = new(ticket, now), heard = Set<Int>()
  for place in order + [9, 8, 7, 6, 5, 4, 3, 2, 1, 0] {
    if place < 6 {
      receiver.accept(pieces[place], now)
    } else {
      receiver.accept_spare(extras[place - 6])
    }

    outcome = receiver.next_outcome(now)
    if heard.add(place) and heard.size == 6 {
      expect outcome == if heard.all(one => one < 6) { :whole(opening) } else { :rebuilt(opening) }
    } else {
      expect outcome is none
    }
  }
}

test "a spare that the plan doesn't call for, or that's from another run, is dropped" {
  good = spares_of(opening)[0]
  expect outcomes([good], pieces_of(opening)[1..]) == [:rebuilt(opening)]

  stray = each(
    Header { ..good.header, run: 9 },
    Header { ..good.header, movie: 9 },
    Header { ..good.header, channel: 3 },
    Header { ..good.header, slot: 9 },
    Header { ..good.header, slot: 99 },
    Header { ..good.header, segment: 1 },
  )
  expect outcomes([Spare { ..good, header: stray }], pieces_of(opening)[1..]) == []
}

type Fault = byte(u16) | size(u32) | checksum(u32) | number(u8) | slot(u64) | cut(u16) | substitute

fn spoil(take spare: Spare, fault: Fault) -> Spare {
  match fault {
    :byte(at) => spare.bytes[at % 1400] ^= 1
    :size(size) => spare.header.label.size = size
    :checksum(checksum) => spare.header.label.checksum = checksum
    :number(number) => spare.number = number
    :slot(slot) => spare.header.slot = slot
    :cut(size) => spare.bytes.truncate(size)
    :substitute => return spares_of("nope")[0]
  }

  spare
}

test "wrong spares spoil no segment whose pieces all come, and never get a wrong one shown" (
  faults: [Fault; 4],
) {
  good = spares_of(opening)
  wrong = List.filled_by(4, at => spoil(good[at], faults[at]))
  for lost in 0..=6 {
    // With no piece at all, a forged spare can't be told from a real one. See NOTES.md.
    if lost == 6 and faults.has(:substitute) { continue }
    found = outcomes(wrong, pieces_of(opening)[lost..])
    expect found == [:whole(opening)] or found == [:rebuilt(opening)] or (found == [] and lost > 0)
  }
}

test "a good spare makes up for a lost piece, after a wrong one has failed to" {
  good = spares_of(opening)
  wrong = spoil(good[0], each(Fault.byte(0), :checksum(1), :size(7000), :substitute))
  expect outcomes([wrong, good[1]], pieces_of(opening)[1..]) == [:rebuilt(opening)]
}

test "spares alone make a segment just before it plays, and until then its piece may still come" {
  told_at = Clock.monotonic()
  var receiver = new(ticket, told_at)
  receiver.accept_spare(spares_of("once")[1])
  expect receiver.next_outcome(told_at + 2949ms) is none
  expect receiver.wakes_at(told_at + 2949ms) == told_at + 2950ms
  expect receiver.wakes_at(told_at + 2950ms) is none
  expect receiver.next_outcome(told_at + 2950ms) == :rebuilt(copy "once".bytes)

  expect outcomes(spares_of("nope"), pieces_of("once")) == [:whole(copy "once".bytes)]
}

test "spares alone are tried before a segment is given up, even if the clock says there's time" {
  now = Clock.monotonic()
  var receiver = new(ticket, now)
  receiver.accept_spare(spares_of("once")[0])
  receiver.accept(halves(12, 0, 9, "next")[0], now)
  expect receiver.next_outcome(now) == :rebuilt(copy "once".bytes)
}
