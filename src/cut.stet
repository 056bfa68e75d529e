// How a movie's bytes are cut into segments.
import ./timetable { SegmentCount }

pub type SegmentSize = Int where 1 <= it <= 16 << 20

pub type Cut {
  pub readonly size: Size,
  pub readonly segment_size: SegmentSize,
  pub readonly segment_count: SegmentCount,
}
  // Only the last segment may be short, and it isn't empty.
  claim (@segment_count - 1) * @segment_size < @size <= @segment_count * @segment_size

// Returns none if there would be no segments, or too many to number.
pub fn new(size: Size, segment_size: SegmentSize) -> Cut? {
  claim if result is some(cut) { cut.size == size and cut.segment_size == segment_size }

  Cut { size, segment_size, segment_count: try SegmentCount.of(size.ceil_div(segment_size)) }
}

pub spec fn Cut.bytes_in(self, segment: Int) -> Int {
  if segment < @segment_count - 1 {
    @segment_size
  } else {
    @size - (@segment_count - 1) * @segment_size
  }
}
