// Spare pieces, from which a cabin can rebuild the pieces that it missed.
//
// A segment's pieces, and then its spares, are dealt out in turn to a few groups, so a run of
// losses falls evenly on them all. With 7 pieces in 2 groups, which have 2 spares each, that would
// be:
//
//     sent      p0 p1 p2 p3 p4 p5 p6 s0 s1 s2 s3
//     group      0  1  0  1  0  1  0  1  0  1  0
//     column     0  0  1  1  2  2  3
//     row                             0  0  1  1
//
// A spare is the sum of its group's pieces, each times a weight for that row and column. The
// weights form a Cauchy matrix, so any n of a group's spares make up for any n of its pieces.
part proofs/repair

import ./field
import ./wire { max_piece_size }

// Each row and column needs a byte of its own, which is why there have to be groups at all.
const max_rows = 64
const max_columns = 256 - max_rows

// The longest run of lost datagrams that a segment has to survive.
pub type Strength = Int where 0 <= it <= max_rows

// Here and below, `size` is the number of bytes in the segment.
pub fn piece_count(size: Size) -> Size { size.ceil_div(max_piece_size) }

fn group_count(size: Size) -> Size { piece_count(size).ceil_div(max_columns) }

pub fn spare_size(size: Size) -> Size { min(size, max_piece_size) }

// Each group has enough for its share of a run, and for any two losses.
pub fn spare_count(size: Size, strength: Strength) -> Size {
  if strength == 0 or size == 0 { return 0 }
  groups = group_count(size)
  groups * max(min(strength, piece_count(size)).ceil_div(groups), 2)
}

// The bytes in all of a segment's spares.
pub fn spare_bytes(size: Size, strength: Strength) -> Size {
  spare_count(size, strength) * spare_size(size)
}

// Pieces and spares are counted together, in the order that they're sent.
fn group_at(size: Size, place: Size) -> Size { place % group_count(size) }

// How many of the `count` datagrams from `first` on are in the group.
spec fn in_group(size: Size, group: Int, first: Int, count: Int) -> Int {
  range_list(first, first + count).count(place => place % group_count(size) == group)
}

// Neither two losses nor a run takes more datagrams from a group than it has spares.
pub proof fn spares_are_enough(size: Size, strength: Strength, group: Size, first: u32) {
  require strength > 0 and group < group_count(size)

  spec pieces = size.ceil_div(1400)
  spec spares = in_group(size, group, pieces, spare_count(size, strength))
  claim spares >= 2 and spares >= in_group(size, group, first, min(strength, pieces))

  // Those are the groups that the code uses, and every row and column has a weight.
  claim group_at(size, first) == first % group_count(size)
  claim spares <= max_rows and pieces <= max_columns * group_count(size)

  spec groups = group_count(size)
  spec rows = max(min(strength, pieces).ceil_div(groups), 2)
  count_dealt(size, group, pieces, rows * groups)
  count_dealt(size, group, first, min(strength, pieces))
  deal_rows(pieces, rows * groups, rows, group, groups)
  deal_rows(first, min(strength, pieces), rows, group, groups)
}

// Returns the segment's spares, in the order that they're sent.
pub fn spares_for(segment: [u8], strength: Strength) -> List<List<u8>> {
  claim result.size == spare_count(segment.size, strength)
  claim every spare in result { spare.size == spare_size(segment.size) }
  claim result.sum(spare => spare.size) == spare_bytes(segment.size, strength)

  List.filled_by(spare_count(segment.size, strength), number => make_spare(segment, number))
}

fn make_spare(segment: [u8], number: Size) -> List<u8> {
  claim result.size == spare_size(segment.size)

  (pieces, groups) = (piece_count(segment.size), group_count(segment.size))
  var spare = List.filled(spare_size(segment.size), u8(0))
  for piece in group_at(segment.size, pieces + number)..pieces by groups {
    bytes = segment[piece * max_piece_size..].first_items(max_piece_size)
    field.add_multiple(edit spare, weight(number / groups, piece / groups), bytes)
  }

  spare
}

fn weight(row: Size, column: Size) -> u8 {
  require row < max_rows and column < max_columns

  field.inverse(u8(max_columns + row) ^ u8(column))
}

// The numbers of a group's pieces that didn't arrive, and of its spares that did.
data Group { holes: List<Size> = [], spares: List<u32> = [] }

// Fills in the pieces that are missing, and uses up one spare for each. Returns none if no piece is
// missing, or if there are too few spares. A wrong spare gives a wrong result, so check it.
// - `pieces`: those that arrived, by their offsets.
// - `spares`: those that arrived, by their numbers.
pub fn rebuild(
  size: Size,
  pieces: Map<u32, List<u8>>,
  edit spares: Map<u32, List<u8>>,
) -> List<u8>? {
  if size == 0 or pieces.size + spares.size < piece_count(size) { return none }
  groups = sort_into_groups(size, pieces, spares)
  if groups.all(group => group.holes.is_empty()) { return none }
  if groups.any(group => group.spares.size < group.holes.size) { return none }

  var segment = List.filled(size, u8(0))
  for piece in 0..piece_count(size) {
    if find_piece(size, pieces, piece) is some(bytes) { put_piece(edit segment, piece, bytes) }
  }

  for group in groups { fill_holes(edit segment, group, edit spares) }
  segment
}

// A piece of the wrong size counts as missing.
fn find_piece(size: Size, pieces: Map<u32, List<u8>>, piece: Size) -> [u8]? {
  offset = piece * max_piece_size
  bytes = try pieces.get(u32(offset))
  if bytes.size == min(size - offset, max_piece_size) { bytes[..] } else { none }
}

// Spares that such a segment can't have are left out.
fn sort_into_groups(
  size: Size,
  pieces: Map<u32, List<u8>>,
  spares: Map<u32, List<u8>>,
) -> List<Group> {
  var groups = List.filled(group_count(size), Group {})
  for piece in 0..piece_count(size) {
    if find_piece(size, pieces, piece) is none { groups[group_at(size, piece)].holes.push(piece) }
  }

  for number, bytes in spares {
    if number < max_rows * groups.size and bytes.size == spare_size(size) {
      groups[group_at(size, piece_count(size) + number)].spares.push(number)
    }
  }

  groups
}

// The holes are zeros so far. So a spare that's made from the segment as it stands differs from the
// real one by the weighted sum of just the missing pieces, which gives one equation for them.
fn fill_holes(edit segment: [u8], group: Group, edit spares: Map<u32, List<u8>>) {
  groups = group_count(segment.size)
  var equations = List<List<u8>>()
  for number in group.spares[..group.holes.size] {
    var sum = spares.swap_remove(number) else panic("each spare is in one group")
    field.add_multiple(edit sum, 1, make_spare(segment, number))
    equations.push(group.holes.map(piece => weight(number / groups, piece / groups)) + sum)
  }

  solve(edit equations)
  for at, piece in group.holes {
    put_piece(edit segment, piece, equations[at][group.holes.size..])
  }
}

// Each equation is a weight for each unknown, followed by the sum. This is Gauss-Jordan
// elimination, which leaves each unknown as the sum of its own equation. With weights from a Cauchy
// matrix, no pivot is ever zero.
fn solve(edit equations: [List<u8>]) {
  for at in 0..equations.size {
    var pivot = List.filled(equations[at].size, u8(0))
    field.add_multiple(edit pivot, field.inverse(equations[at][at]), equations[at])
    for edit equation in equations { field.add_multiple(edit equation, equation[at], pivot) }
    equations[at] = pivot
  }
}

// The last piece may be short, and then the rest of `bytes` is padding.
fn put_piece(edit segment: [u8], piece: Size, bytes: [u8]) {
  edit room = segment[piece * max_piece_size..]
  count = min(room.size, max_piece_size)
  room[..count].copy_from(bytes[..count])
}
