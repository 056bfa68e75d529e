// The repeating timetable of one movie. Time is cut into slots, and the movie into segments that
// each play for one slot. A channel carries one segment in each slot.
//
// The timetable is a stack of layers, with a channel for each. Layer 0 repeats the whole movie.
// Each further layer starts the movie halfway between the starts of the layers before it, and runs
// until its own next start. This is the timetable of 8 segments:
//
//     slot      0 1 2 3 4 5 6 7 8 9
//     layer 0   0 1 2 3 4 5 6 7 0 1
//     layer 1   4 5 6 7 0 1 2 3 4 5
//     layer 2   2 3 0 1 2 3 0 1 2 3
//     layer 3   1 0 1 0 1 0 1 0 1 0
//
// A cabin that starts in slot 7 takes segment 0 from layer 3, segments 1 and 2 from layer 2, 3 to 6
// from layer 1, and 7 from layer 0, all at the same time.
//
// So each layer halves the wait. Other timetables get a shorter wait from as many channels, but
// here a layer doesn't depend on how many there are. That's what lets a movie gain or lose a
// channel without disturbing the cabins that are watching it.

// This is also the most channels that a cabin has to listen to at once.
pub const max_layers = 10

pub type SegmentCount = Int where 1 <= it < 1 << 32

// With layers 0 to n on the air, the movie starts once in every `gaps[n]` slots.
pub type Timetable { pub readonly segment_count: SegmentCount, pub readonly gaps: List<Int> }
  claim 1 <= @gaps.size <= max_layers and @gaps[0] >= @segment_count
  claim every gap in @gaps { gap >= 1 }
  claim every layer in 1..@gaps.size { @gaps[layer - 1] == 2 * @gaps[layer] }
  claim every layer, gap in @gaps {
    every later in layer..@gaps.size { @gaps[later] <= gap }
  }

// The segments from `first` up to, but not including, `end`.
pub data Span { first: Size, end: Size }

// The movie is padded with idle slots, so that its length can be halved for each layer.
pub fn new(segment_count: SegmentCount) -> Timetable {
  claim result.segment_count == segment_count

  var halvings = 0
  while halvings + 1 < max_layers and (1 << halvings) < segment_count { halvings += 1 }
  shortest = segment_count.ceil_div(1 << halvings)
  gaps = List.filled_by(halvings + 1, layer => shortest << (halvings - layer))
  Timetable { segment_count, gaps }
}

pub fn Timetable.max_depth(self) -> Size { @gaps.size }

// Returns the slots between the movie's starts, when `depth` of its layers are on the air.
pub fn Timetable.gap(self, depth: Int) -> Int {
  require 1 <= depth <= @max_depth()

  @gaps[depth - 1]
}

pub fn Timetable.shortest_gap(self) -> Int { @gap(@max_depth()) }

pub fn Timetable.is_enough(self, depth: Int, max_gap: Int) -> Bool {
  1 <= depth <= @max_depth() and @gap(depth) <= max_gap
}

// How many slots ago the layer last started the movie.
pub spec fn Timetable.position(self, layer: Int, slot: Int) -> Int {
  require 0 <= layer < @max_depth()

  if layer == 0 { slot % @gaps[0] } else { (slot + @gaps[layer]) % @gaps[layer - 1] }
}

// Returns none if the layer is idle in that slot.
pub fn Timetable.segment_at(self, layer: Size, slot: Size) -> Int? {
  require layer < @max_depth()
  claim (result is none) == (@position(layer, slot) >= @segment_count)
  claim if result is some(segment) { segment == @position(layer, slot) }

  position = if layer == 0 { slot % @gaps[0] } else { (slot + @gaps[layer]) % @gaps[layer - 1] }
  if position < @segment_count { position } else { none }
}

// The layer has the segments from `first` up to `end`, one in each slot from `start` on.
pub spec fn Timetable.carries(self, layer: Size, start: Size, first: Size, end: Size) -> Bool {
  layer < @max_depth()
    and end <= @segment_count
    and every segment in first..end { @position(layer, start + segment - first) == segment }
}

// Returns the first slot, from `earliest` on, in which one of the layers starts the movie.
pub fn Timetable.next_start(self, depth: Int, earliest: Size) -> Size {
  require 1 <= depth <= @max_depth()
  claim earliest <= result < earliest + @gap(depth) and @boundary(depth - 1, result) == 0

  earliest.round_up(@gap(depth))
}

// Returns the segments that a cabin takes from this layer, one in each slot from `start` on. They
// begin where the next layer's end, and there may be none.
pub fn Timetable.span(self, layer: Size, start: Size) -> Span {
  require layer < @max_depth()
  claim result.first <= result.end and @carries(layer, start, result.first, result.end)

  first = @boundary(layer, start)
  end = if layer == 0 { @segment_count } else { @boundary(layer - 1, start) }

  // If the span isn't empty, the layer is at `first` in the slot `start`, and it doesn't start over
  // before `end`.
  proof if layer > 0 { remainder_of_double(start, @gaps[layer]) }

  // So its position goes up by one in each slot.
  prove every segment in first..end { @position(layer, start + segment - first) == segment } by {
    if layer == 0 {
      // Layer 0 starts over after its own gap.
      remainder_counts_up(start, segment - first, @gaps[0])
    } else {
      // Any other starts over after the gap of the layer before it.
      remainder_counts_up(start + @gaps[layer], segment - first, @gaps[layer - 1])
    }
  }

  Span { first, end }
}

// Returns how far into the movie the latest start on layers 0 to `layer` is.
pub fn Timetable.boundary(self, layer: Size, slot: Size) -> Size {
  require layer < @max_depth()

  min(slot % @gaps[layer], @segment_count)
}

proof fn remainder_counts_up(n: Int, step: Int, divisor: Int) {
  require n >= 0 and step >= 0 and divisor >= 1 and n % divisor + step < divisor
  claim (n + step) % divisor == n % divisor + step
}

// A slot is in either the first or the second half of a double gap.
proof fn remainder_of_double(n: Int, gap: Int) {
  require n >= 0 and gap >= 1
  claim n % (2 * gap) == n % gap
    or (n % (2 * gap) == n % gap + gap and (n + gap) % (2 * gap) == n % gap)
}
