// A cabin's listening plan. From slot `start` on, the cabin listens to all the legs at once. The
// movie begins to play one slot later, when its first segment has arrived.
part proofs/plan

import /share/repair { Strength }
import ./cut { Cut }

// The channel carries the segments from `first` up to `end`, one in each slot.
pub data Leg { channel: Size, first: Size, end: Size } where first < end

pub data Plan { movie: Size, start: Size, legs: List<Leg> }

pub fn Leg.size(self) -> Int { @end - @first }

pub spec fn Leg.has(self, segment: Int) -> Bool { @first <= segment < @end }

pub spec fn Plan.arrival_slot(self, leg: Leg, segment: Int) -> Int { @start + segment - leg.first }

pub fn Plan.play_slot(self, segment: Size) -> Int { @start + 1 + segment }

pub spec fn Plan.supplies_in_time(self, segment: Size) -> Bool {
  any leg in @legs {
    leg.has(segment) and @arrival_slot(leg, segment) < @play_slot(segment)
  }
}

// How many segments the cabin holds in this slot, counting those that are arriving or playing, if
// it plays them up to `lag` slots late.
spec fn Plan.held_in(self, slot: Int, lag: Int) -> Int {
  arrived(@legs, max(slot - @start + 1, 0)) - max(slot - lag - @play_slot(0), 0)
}

spec fn arrived(legs: [Leg], slots: Int) -> Int { legs.sum(leg => min(leg.size(), slots)) }

// Returns the most segments that the cabin will hold at once. The buffer grows until only the
// longest leg is left, and from then on a segment is played for each one that arrives.
pub fn Plan.buffer_segments(self, lag: Size = 0) -> Int {
  claim every slot: Size { @held_in(slot, lag) <= result }

  total = @legs.sum(leg => leg.size())
  longest = @legs.max_by(leg => leg.size()) else return 0
  min(total, total - longest.size() + 2 + lag)
}

// The cabin holds a segment from the slot in which it arrives until it has been played, which may
// be `lag` slots late.
spec fn Plan.holds(self, segment: Int, slot: Int, lag: Int) -> Bool {
  slot <= @start + 1 + segment + lag
    and any leg in @legs { leg.has(segment) and @arrival_slot(leg, segment) <= slot }
}

spec fn Plan.bytes_held_of(
  self,
  count: Int,
  cut: Cut,
  strength: Strength,
  slot: Int,
  lag: Int,
) -> Int {
  range_list(0, count)
    .sum(segment => if @holds(segment, slot, lag) { cut.room_for(segment, strength) } else { 0 })
}

// In no slot do the segments that the cabin holds, and all their spares, add up to more than
// `bytes`.
pub spec fn Plan.fits_in(self, bytes: Int, cut: Cut, strength: Strength, lag: Int) -> Bool {
  every slot: Size {
    @bytes_held_of(cut.segment_count, cut, strength, slot, lag) <= bytes
  }
}

pub fn Plan.buffer_bytes(self, cut: Cut, strength: Strength, lag: Size) -> Size {
  proved require every segment in 0..cut.segment_count { @supplies_in_time(segment) }
  claim @fits_in(result, cut, strength, lag) and result <= cut.total_room(strength)
  claim if strength == 0 { result <= cut.size }

  bytes = min(@buffer_segments(lag) * cut.most_room(strength), cut.total_room(strength))
  prove every slot: Size {
    @bytes_held_of(cut.segment_count, cut, strength, slot, lag) <= bytes
  } by {
    held_were_brought(self, cut, strength, slot, lag, cut.segment_count)
    prove brought(@legs, max(slot - @start + 1, 0), cut.segment_count)
      <= arrived(@legs, max(slot - @start + 1, 0))
  }

  bytes
}
