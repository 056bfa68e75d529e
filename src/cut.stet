// How a movie's bytes are cut into segments.
import /share/repair { Strength }
import ./timetable { SegmentCount }

pub type SegmentSize = Int where 1 <= it <= 16 << 20

pub type Cut {
  pub readonly size: Size,
  pub readonly segment_size: SegmentSize,
  pub readonly segment_count: SegmentCount,
}
  // Only the last segment may be short, and it isn't empty.
  claim (@segment_count - 1) * @segment_size < @size <= @segment_count * @segment_size

// Returns none if there would be no segments, or too many to number.
pub fn new(size: Size, segment_size: SegmentSize) -> Cut? {
  claim if result is some(cut) { cut.size == size and cut.segment_size == segment_size }

  Cut { size, segment_size, segment_count: try SegmentCount.of(size.ceil_div(segment_size)) }
}

pub spec fn Cut.bytes_in(self, segment: Int) -> Int {
  if segment < @segment_count - 1 {
    @segment_size
  } else {
    @size - (@segment_count - 1) * @segment_size
  }
}

// The room that a segment takes in a cabin's buffer, with its spares.
pub spec fn Cut.room_for(self, segment: Int, strength: Strength) -> Int {
  @bytes_in(segment) + repair.spare_bytes(@bytes_in(segment), strength)
}

// A short last segment can take more room than the others, if it has fewer groups with more spares.
pub fn Cut.most_room(self, strength: Strength) -> Size {
  max(room(@segment_size, strength), room(@last_size(), strength))
}

pub fn Cut.total_room(self, strength: Strength) -> Int {
  (@segment_count - 1) * room(@segment_size, strength) + room(@last_size(), strength)
}

fn Cut.last_size(self) -> Size { @size - (@segment_count - 1) * @segment_size }

fn room(size: Size, strength: Strength) -> Size { size + repair.spare_bytes(size, strength) }
