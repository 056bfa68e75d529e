// A cabin's listening plan. From slot `start` on, the cabin listens to all the legs at once. The
// movie begins to play one slot later, when its first segment has arrived.

// The channel carries the segments from `first` up to `end`, one in each slot.
pub data Leg { channel: Size, first: Size, end: Size }

pub data Plan { movie: Size, start: Size, legs: List<Leg> }

pub fn Leg.size(self) -> Int { @end - @first }

pub spec fn Leg.has(self, segment: Int) -> Bool { @first <= segment < @end }

pub spec fn Plan.arrival_slot(self, leg: Leg, segment: Int) -> Int { @start + segment - leg.first }

pub fn Plan.play_slot(self, segment: Size) -> Int { @start + 1 + segment }

pub spec fn Plan.supplies_in_time(self, segment: Size) -> Bool {
  any leg in @legs {
    leg.has(segment) and @arrival_slot(leg, segment) < @play_slot(segment)
  }
}
