// Why a buffer that's enough in segments is enough in bytes.
part of plan

// How many of the first `count` segments the legs bring in their first `slots` slots.
spec fn brought(legs: [Leg], slots: Int, count: Int) -> Int {
  legs.sum(leg => leg.brought(slots, count))
}

spec fn Leg.brought(self, slots: Int, count: Int) -> Int {
  max(min(min(@size(), slots), count - @first), 0)
}

proof fn brought_grows(legs: [Leg], slots: Int, segment: Int) {
  claim brought(legs, slots, segment + 1) >= brought(legs, slots, segment)
  claim if any leg in legs { leg.has(segment) and segment - leg.first < slots } {
    brought(legs, slots, segment + 1) > brought(legs, slots, segment)
  }

  if legs.size > 0 { brought_grows(legs[1..], slots, segment) }
}

// Each of the first `count` segments that's held or has been played was brought by some leg.
proof fn held_were_brought(
  plan: Plan,
  cut: Cut,
  strength: Strength,
  slot: Int,
  lag: Size,
  count: Int,
) {
  require 0 <= count <= cut.segment_count
  require every segment in 0..cut.segment_count { plan.supplies_in_time(segment) }
  decreases count

  spec slots = max(slot - plan.start + 1, 0)
  spec played = max(slot - lag - plan.play_slot(0), 0)
  spec bytes = plan.bytes_held_of(count, cut, strength, slot, lag)
  claim bytes <= (brought(plan.legs, slots, count) - min(played, count)) * cut.most_room(strength)
  claim bytes
    <= if count < cut.segment_count {
      count * cut.room_for(0, strength)
    } else {
      cut.total_room(strength)
    }

  claim if count <= played { bytes == 0 }

  if count > 0 {
    held_were_brought(plan, cut, strength, slot, lag, count - 1)
    brought_grows(plan.legs, slots, count - 1)
  }
}
