// Follows a plan, and puts its pieces back together into the movie's segments.
import crc
import /share/wire { Piece, Ticket }

type Assembly { size: u32, checksum: u32, parts: Map<u32, List<u8>> = Map(), filled: Size = 0 }

// When no pieces come, the channels may be silent or the server may be held up. So slots are only
// taken to go by unheard after this long.
const patience = 30s

// `latest_slot` was on the air at `latest_at`, going by the last piece, or at first by the ticket.
pub type Receiver {
  ticket: Ticket,
  assemblies: Map<Int, Assembly> = Map(),
  next_segment: Size = 0,
  latest_slot: u64,
  latest_at: MonotonicTime,
}

pub type Outcome = whole(List<u8>) | lost(segment: Size)

pub fn new(take ticket: Ticket, now: MonotonicTime) -> Receiver {
  latest_at = now + Duration.from_ms(ticket.wait_ms)
  Receiver { latest_slot: ticket.start_slot, latest_at, ticket }
}

pub fn Receiver.is_done(self) -> Bool {
  @next_segment == @ticket.legs.sum(leg => Int(leg.segment_count))
}

// Pieces may come twice or out of order. Those that the plan doesn't call for are dropped.
pub fn Receiver.accept(edit self, piece: Piece, now: MonotonicTime) {
  if piece.run != @ticket.run { return }
  @latest_slot = piece.slot
  @latest_at = now
  if piece.segment < @next_segment or not @is_planned(piece) { return }

  edit assembly = @assemblies.get_or_insert(piece.segment, Assembly {
    size: piece.segment_size,
    checksum: piece.segment_checksum,
  })

  if assembly.parts.has(piece.offset) { return }
  assembly.parts[piece.offset] = piece.bytes
  assembly.filled += piece.bytes.size
}

fn Receiver.is_planned(self, piece: Piece) -> Bool {
  step = @slots_since_start(piece.slot)
  piece.movie == @ticket.movie
    and @ticket.legs.any(
      leg => leg.channel == piece.channel
        and 0 <= step < leg.segment_count
        and piece.segment == leg.first_segment + step
    )
}

fn Receiver.slots_since_start(self, slot: u64) -> i128 { i128(slot) - i128(@ticket.start_slot) }

// Returns the next segment once it's whole. It's lost if it's damaged, or if the slot in which it
// should have played has gone by. Until then, this returns none.
pub fn Receiver.next_outcome(edit self, now: MonotonicTime) -> Outcome? {
  if @is_done() { return none }
  segment = @next_segment
  has_arrived = @assemblies.get(segment) is some(assembly) and assembly.filled >= assembly.size
  if not has_arrived and not @is_overdue(segment, now) { return none }

  @next_segment += 1
  bytes = @assemblies.swap_remove(segment)?.checked_bytes() else return :lost(segment)
  :whole(bytes)
}

fn Receiver.is_overdue(self, segment: Size, now: MonotonicTime) -> Bool {
  slots_left = segment + 2 - @slots_since_start(@latest_slot)
  slots_left <= 0 or (now - @latest_at - patience).ms() > slots_left * @ticket.slot_ms
}

fn Assembly.checked_bytes(self) -> List<u8>? {
  claim if result is some(bytes) { crc.crc32(0, bytes) == @checksum }

  joined = @parts.entry_list().sorted_by(part => part.key).flat_map(part => part.value)
  if joined.size == @size and crc.crc32(0, joined) == @checksum { joined } else { none }
}
