import crc

test spare_count {
  500_000, 0   => 0
  500_000, 1   => 4
  500_000, 8   => 8
  500_000, 16  => 16
  500_000, 32  => 32
  1, 64        => 2
  7000, 16     => 5
  268_800, 5   => 5
  268_801, 5   => 6
  16 << 20, 64 => 126
}

fn ramp(size: Size) -> List<u8> { List.filled_by(size, at => u8(at % 251)) }

// These were worked out by another program, since a round trip would miss a slip that's in both the
// making and the rebuilding.
test "spares hold what they should" {
  expect spares_for("up", 16) == [[0xe9, 0xb3], [0xf5, 0xd5]]
  expect crc.crc32(0, spares_for(ramp(1401), 1).join([])) == 0xf1b1_162a
  expect crc.crc32(0, spares_for(ramp(269_000), 5).join([])) == 0x1f27_33a0
  expect crc.crc32(0, spares_for(ramp(500_000), 16).join([])) == 0xfc62_4087
}
