// Spare pieces, from which a cabin can rebuild the pieces that it missed.
//
// A segment's pieces, and then its spares, are dealt out in turn to a few groups, so a run of
// losses falls evenly on them all. With 7 pieces in 2 groups, which have 2 spares each, that would
// be:
//
//     sent      p0 p1 p2 p3 p4 p5 p6 s0 s1 s2 s3
//     group      0  1  0  1  0  1  0  1  0  1  0
//     column     0  0  1  1  2  2  3
//     row                             0  0  1  1
//
// A spare is the sum of its group's pieces, each times a weight for that row and column. The
// weights form a Cauchy matrix, so any n of a group's spares make up for any n of its pieces.
import ./field
import ./wire { max_piece_size }

// Each row and column needs a byte of its own, which is why there have to be groups at all.
const max_rows = 64
const max_columns = 256 - max_rows

// The longest run of lost datagrams that a segment has to survive.
pub type Strength = Int where 0 <= it <= max_rows

// Here and below, `size` is the number of bytes in the segment.
pub fn piece_count(size: Size) -> Size { size.ceil_div(max_piece_size) }

fn group_count(size: Size) -> Size { piece_count(size).ceil_div(max_columns) }

pub fn spare_size(size: Size) -> Size { min(size, max_piece_size) }

// Each group has enough for its share of a run, and for any two losses.
pub fn spare_count(size: Size, strength: Strength) -> Size {
  if strength == 0 or size == 0 { return 0 }
  groups = group_count(size)
  groups * max(min(strength, piece_count(size)).ceil_div(groups), 2)
}

// Pieces and spares are counted together, in the order that they're sent.
fn group_at(size: Size, place: Size) -> Size { place % group_count(size) }

// Returns the segment's spares, in the order that they're sent.
pub fn spares_for(segment: [u8], strength: Strength) -> List<List<u8>> {
  List.filled_by(spare_count(segment.size, strength), number => make_spare(segment, number))
}

fn make_spare(segment: [u8], number: Size) -> List<u8> {
  (pieces, groups) = (piece_count(segment.size), group_count(segment.size))
  var spare = List.filled(spare_size(segment.size), u8(0))
  for piece in group_at(segment.size, pieces + number)..pieces by groups {
    bytes = segment[piece * max_piece_size..].first_items(max_piece_size)
    field.add_multiple(edit spare, weight(number / groups, piece / groups), bytes)
  }

  spare
}

fn weight(row: Size, column: Size) -> u8 {
  require row < max_rows and column < max_columns

  field.inverse(u8(max_columns + row) ^ u8(column))
}
