// Why no group loses more than its spares make up for.
part of repair

// How many of the places before `end` are in the group.
spec fn dealt_before(end: Int, group: Int, groups: Int) -> Int {
  (end + groups - 1 - group) / groups
}

proof fn count_dealt(size: Size, group: Size, first: Size, count: Size) {
  require group < group_count(size) and first + count <= 1 << 56
  decreases count

  spec groups = group_count(size)
  claim in_group(size, group, first, count)
    == dealt_before(first + count, group, groups) - dealt_before(first, group, groups)

  if count > 0 {
    count_dealt(size, group, first, count - 1)
    deal_one(first + count - 1, group, groups)
  }
}

proof fn deal_one(place: Size, group: Size, groups: Size) {
  require group < groups
  claim dealt_before(place + 1, group, groups)
    == dealt_before(place, group, groups) + if place % groups == group { 1 } else { 0 }
}

// Each time around, every group is dealt one.
proof fn deal_rows(first: Size, count: Size, rows: Size, group: Size, groups: Size) {
  require group < groups and count <= rows * groups

  spec dealt = dealt_before(first + count, group, groups) - dealt_before(first, group, groups)
  claim dealt <= rows and (dealt == rows or count < rows * groups)
}
