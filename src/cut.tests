test "a short last segment may take more room than a whole one" {
  // A whole one has 577 pieces, and 64 spares in four groups. The last has 576, and 66 in three.
  cut = new(807_800 + 806_400, 807_800) else panic("no cut")
  expect cut.most_room(64) == 806_400 + 66 * 1400
  expect cut.total_room(64) == cut.size + (64 + 66) * 1400
  expect cut.most_room(0) == 807_800 and cut.total_room(0) == cut.size
}
