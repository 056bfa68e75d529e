// Follows a plan, and puts its pieces back together into the movie's segments.
import crc
import /share/wire { Header, Label, Piece, Spare, Ticket }
import ./spares { Spares }

type Assembly { label: Label, parts: Map<u32, List<u8>> = Map(), filled: Size = 0 }

// When no pieces come, the channels may be silent or the server may be held up. So slots are only
// taken to go by unheard after this long.
const patience = 30s

// The server may send a piece 100 ms late without putting its timetable off, and then the piece may
// be 100 ms late on the way.
const max_lateness = 200ms

// A spare can only be checked against what a piece says of its segment. So if no piece has come,
// the spares wait until this long before the segment plays.
const last_call = 50ms

// - `latest_slot`: the slot of the last piece that was heard, or at first the plan's first slot.
// - `silence_counts_from`: when `patience` starts to run. That's when that piece was heard, or at
//   first when the wait ends, plus any silence that has been excused since.
//
// Spares have no say in either, or a wrong one could make a segment overdue.
pub type Receiver {
  ticket: Ticket,
  wait_ends: MonotonicTime,
  assemblies: Map<Int, Assembly> = Map(),
  spares: Map<Int, Spares> = Map(),
  next_segment: Size = 0,
  latest_slot: u64,
  silence_counts_from: MonotonicTime,
}

pub type Outcome = whole(List<u8>) | rebuilt(List<u8>) | lost(segment: Size)

pub fn new(take ticket: Ticket, now: MonotonicTime) -> Receiver {
  wait_ends = now + Duration.from_ms(ticket.wait_ms)
  Receiver { wait_ends, latest_slot: ticket.start_slot, silence_counts_from: wait_ends, ticket }
}

pub fn Receiver.is_done(self) -> Bool {
  @next_segment == @ticket.legs.sum(leg => Int(leg.segment_count))
}

// Pieces may come twice or out of order. Those that the plan doesn't call for are dropped.
pub fn Receiver.accept(edit self, piece: Piece, now: MonotonicTime) {
  header = piece.header
  if header.run != @ticket.run { return }
  @latest_slot = header.slot
  @silence_counts_from = now
  if not @is_awaited(header) { return }

  edit assembly = @assemblies.get_or_insert(header.segment, Assembly { label: header.label })
  if assembly.parts.has(piece.offset) { return }
  assembly.parts[piece.offset] = piece.bytes
  assembly.filled += piece.bytes.size
}

pub fn Receiver.accept_spare(edit self, spare: Spare) {
  // Whatever it holds, it touches neither the pieces nor the count of slots.
  claim identical(self, Receiver { ..old self, spares: @spares })
  claim if spare.header.run != @ticket.run { identical(self, old self) }

  header = spare.header
  if header.run != @ticket.run or @has_arrived(header.segment) { return }
  if not @is_awaited(header) { return }
  @spares.get_or_insert(header.segment, spares.new()).add(spare)
}

// The server didn't answer for this long. So it was held up or has gone, and no slot went by.
pub fn Receiver.excuse_silence(edit self, time: Duration) { @silence_counts_from += time }

// The plan calls for that segment there and then, and it's still to be shown.
fn Receiver.is_awaited(self, header: Header) -> Bool {
  Header { slot, channel, movie, segment, .. } = header
  step = @slots_since_start(slot)
  segment >= @next_segment
    and movie == @ticket.movie
    and @ticket.legs.any(
      leg => leg.channel == channel
        and 0 <= step < leg.segment_count
        and segment == leg.first_segment + step
    )
}

fn Receiver.has_arrived(self, segment: Size) -> Bool {
  @assemblies.get(segment) is some(assembly) and assembly.filled >= assembly.label.size
}

fn Receiver.slots_since_start(self, slot: u64) -> i128 { i128(slot) - i128(@ticket.start_slot) }

// Returns the next segment once it's whole, or can be rebuilt. It's lost if it's damaged or
// overdue. Until then, this returns none.
pub fn Receiver.next_outcome(edit self, now: MonotonicTime) -> Outcome? {
  // Segments come out once each, in order.
  spec next = old @next_segment
  claim @next_segment == if result is none { next } else { next + 1 }

  // What's shown has the size and the checksum that its pieces name.
  claim if result is some(:whole(bytes) | :rebuilt(bytes))
      and (old @assemblies).get(next) is some(assembly) {
    bytes.size == assembly.label.size and crc.crc32(0, bytes) == assembly.label.checksum
  }

  // Spares have no part in a segment whose pieces are all there, and can't cut short the wait for
  // them by failing.
  claim if (old self).has_arrived(next) { result is not some(:rebuilt(_)) }
  claim if result is some(:lost(_)) {
    (old self).has_arrived(next) or (old self).is_overdue(next, now)
  }

  // Segment n is sent by the end of slot n after the start. It isn't given up until a slot is heard
  // that began 200 ms later than that, or nothing has been heard for over 30 seconds.
  claim if result is some(:lost(_)) and not (old self).has_arrived(next) {
    (@latest_slot - (@ticket.start_slot + next + 1)) * @ticket.slot_ms >= 200
      or now - @silence_counts_from > 30s
  }

  if @is_done() { return none }
  segment = @next_segment
  outcome: Outcome = if @has_arrived(segment) {
    if @assemblies.get(segment)?.checked_bytes() is some(bytes) {
      :whole(bytes)
    } else {
      :lost(segment)
    }
  } else if @rebuild(segment, now) is some(bytes) {
    :rebuilt(bytes)
  } else if @is_overdue(segment, now) {
    :lost(segment)
  } else {
    return none
  }

  @next_segment += 1
  @assemblies.swap_remove(segment)
  @spares.swap_remove(segment)
  outcome
}

fn Receiver.rebuild(edit self, segment: Size, now: MonotonicTime) -> List<u8>? {
  is_last_chance = now >= @last_call_for(segment) or @is_overdue(segment, now)
  edit held = @spares.get(segment) else return none
  match @assemblies.get(segment) {
    some(assembly) => held.rebuild(assembly.label, assembly.parts, is_last_chance)
    none => if is_last_chance { held.rebuild_alone() } else { none }
  }
}

fn Receiver.last_call_for(self, segment: Size) -> MonotonicTime {
  @wait_ends + Duration.from_ms(@ticket.slot_ms) * segment - last_call
}

// Returns when to ask for an outcome again, even if nothing more has come by then.
pub fn Receiver.wakes_at(self, asked_at: MonotonicTime) -> MonotonicTime? {
  due = @last_call_for(@next_segment)
  if @spares.has(@next_segment) and due > asked_at { due } else { none }
}

// A segment is waited for until one more slot has gone by after the last that could bring it, and
// for at least `max_lateness`. That's by the slots that are heard, since they may be put off.
fn Receiver.is_overdue(self, segment: Size, now: MonotonicTime) -> Bool {
  slots_left = segment + 1 - @slots_since_start(@latest_slot)
  ms_left = slots_left * @ticket.slot_ms + max(Int(@ticket.slot_ms), max_lateness.ms())
  ms_left <= 0 or (now - @silence_counts_from - patience).ms() > ms_left
}

fn Assembly.checked_bytes(self) -> List<u8>? {
  claim if result is some(bytes) { crc.crc32(0, bytes) == @label.checksum }

  joined = @parts.entry_list().sorted_by(part => part.key).flat_map(part => part.value)
  if @label.fits(joined) { joined } else { none }
}
