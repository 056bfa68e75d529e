// Follows a plan, and puts its pieces back together into the movie's segments.
import crc
import /share/wire { Piece, Ticket }

type Assembly { size: u32, checksum: u32, parts: Map<u32, List<u8>> = Map(), filled: Size = 0 }

pub type Receiver {
  ticket: Ticket,
  assemblies: Map<Int, Assembly> = Map(),
  next_segment: Size = 0,
  latest_slot: u64 = 0,
}

pub type Outcome = whole(List<u8>) | lost(segment: Size)

pub fn new(take ticket: Ticket) -> Receiver { Receiver { ticket } }

pub fn Receiver.is_done(self) -> Bool {
  @next_segment == @ticket.legs.sum(leg => Int(leg.segment_count))
}

// Pieces may come twice or out of order. Those that the plan doesn't call for are dropped.
pub fn Receiver.accept(edit self, piece: Piece) {
  if piece.run != @ticket.run { return }
  @latest_slot = max(@latest_slot, piece.slot)
  if piece.segment < @next_segment or not @is_planned(piece) { return }

  edit assembly = @assemblies.get_or_insert(piece.segment, Assembly {
    size: piece.segment_size,
    checksum: piece.segment_checksum,
  })

  if assembly.parts.has(piece.offset) { return }
  assembly.parts[piece.offset] = piece.bytes
  assembly.filled += piece.bytes.size
}

fn Receiver.is_planned(self, piece: Piece) -> Bool {
  step = @slots_since_start(piece.slot)
  piece.movie == @ticket.movie
    and @ticket.legs.any(
      leg => leg.channel == piece.channel
        and 0 <= step < leg.segment_count
        and piece.segment == leg.first_segment + step
    )
}

fn Receiver.slots_since_start(self, slot: u64) -> i128 { i128(slot) - i128(@ticket.start_slot) }

// Returns the next segment once it's whole. It's lost if it's damaged, or if the slot in which it
// should have played has gone by. Until then, this returns none.
pub fn Receiver.next_outcome(edit self) -> Outcome? {
  if @is_done() { return none }
  segment = @next_segment
  has_arrived = @assemblies.get(segment) is some(assembly) and assembly.filled >= assembly.size
  is_overdue = @slots_since_start(@latest_slot) > segment + 1
  if not has_arrived and not is_overdue { return none }

  @next_segment += 1
  bytes = @assemblies.swap_remove(segment)?.checked_bytes() else return :lost(segment)
  :whole(bytes)
}

fn Assembly.checked_bytes(self) -> List<u8>? {
  claim if result is some(bytes) { crc.crc32(0, bytes) == @checksum }

  joined = @parts.entry_list().sorted_by(part => part.key).flat_map(part => part.value)
  if joined.size == @size and crc.crc32(0, joined) == @checksum { joined } else { none }
}
