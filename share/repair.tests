import crc
import random
import sim
import /testing/noise { noise }

test spare_count {
  500_000, 0   => 0
  500_000, 1   => 4
  500_000, 8   => 8
  500_000, 16  => 16
  500_000, 32  => 32
  1, 64        => 2
  7000, 16     => 5
  268_800, 5   => 5
  268_801, 5   => 6
  16 << 20, 64 => 126
}

fn ramp(size: Size) -> List<u8> { List.filled_by(size, at => u8(at % 251)) }

// These were worked out from PROTOCOL.md by another program. A round trip would miss a slip that's
// in both the making and the rebuilding.
test "spares hold what PROTOCOL.md says" {
  expect spares_for("up", 16) == [[0xe9, 0xb3], [0xf5, 0xd5]]
  expect crc.crc32(0, spares_for(ramp(1401), 1).join([])) == 0xf1b1_162a
  expect crc.crc32(0, spares_for(ramp(269_000), 5).join([])) == 0x1f27_33a0
  expect crc.crc32(0, spares_for(ramp(500_000), 16).join([])) == 0xfc62_4087
}

// A segment, with its pieces and spares in the order that they're sent.
data Sent { segment: List<u8>, pieces: Size, datagrams: List<List<u8>> }

fn send(size: Size, strength: Strength) -> Sent {
  segment = noise(size)
  pieces = segment.chunks(1400).map(piece => copy piece)
  Sent { pieces: pieces.size, datagrams: pieces + spares_for(segment, strength), segment }
}

fn Sent.expect_to_survive(self, lost: [Int]) {
  var pieces = Map<u32, List<u8>>(), spares = Map<u32, List<u8>>()
  for place, bytes in reverse @datagrams {
    if lost.has(place) { continue }
    if place < @pieces {
      pieces[u32(place * 1400)] = bytes
    } else {
      spares[u32(place - @pieces)] = bytes
    }
  }

  rebuilt = rebuild(@segment.size, pieces, edit spares)
  if pieces.size == @pieces { expect rebuilt is none } else { expect rebuilt == @segment }
}

fn Sent.expect_to_survive_run(self, first: Int, strength: Strength) {
  @expect_to_survive(List.filled_by(min(strength, @pieces), at => first + at))
}

test "a small segment survives every pair of losses, and every run" {
  strength: Strength = each(1, 2, 3, 16, 64)
  sent = send(each(1, 1399, 1400, 1401, 2800, 2801, 9000), strength)
  for first in 0..sent.datagrams.size {
    sent.expect_to_survive_run(first, strength)
    for second in first..sent.datagrams.size { sent.expect_to_survive([first, second]) }
  }
}

test "where another group begins, a segment survives losses at its ends and among its spares" {
  strength: Strength = each(1, 7, 64)
  sent = send(each(268_800, 268_801, 537_601), strength)
  for first in [0, sent.pieces - 3, sent.pieces - 1] { sent.expect_to_survive_run(first, strength) }
  sent.expect_to_survive([0, sent.datagrams.size - 1])
  sent.expect_to_survive([sent.pieces - 1, sent.pieces - 7])
}

type SomeSize = Int where 1 <= it <= 900_000
type SomeStrength = Int where 1 <= it <= 64

test "any segment survives any two losses, or any run" (size: SomeSize, strength: SomeStrength) {
  sent = send(size, strength)
  sent.expect_to_survive([Sim.below(sent.pieces), Sim.below(sent.datagrams.size)])
  sent.expect_to_survive_run(Sim.below(sent.pieces), strength)
}

test "a group survives any losses that are no more than its spares" (
  pieces: SomeStrength,
  seed: u64,
) {
  sent = send(pieces * 1400 - 700, 64)
  var rng = random.new(seed), places = List.filled_by(sent.datagrams.size, place => place)
  rng.shuffle(edit places)
  sent.expect_to_survive(places[sent.pieces..])
}

test "with too few spares, or ones that don't fit, nothing is rebuilt and none is used up" {
  sent = send(2801, 2)
  second = each((u32(64), sent.datagrams[4]), (u32(1), List.filled(1399, u8(0))))
  var spares = Map.of_pairs([(u32(0), sent.datagrams[3]), second])
  expect rebuild(2801, Map.of_pairs([(u32(0), sent.datagrams[0])]), edit spares) is none
  expect spares.size == 2
}

test "the largest segment survives any two losses, or the longest run" {
  sent = send(16 << 20, 64)
  sent.expect_to_survive_run(sent.pieces - 40, 64)
  sent.expect_to_survive([0, 63])
}

// The chance that a default segment has a group that loses more datagrams than it has spares.
fn chance_of_loss(strength: Strength, rate: F64) -> F64 {
  size = 500_000
  spares = spare_count(size, strength) / group_count(size)
  datagrams = piece_count(size).ceil_div(group_count(size)) + spares
  var exactly = (1.0 - rate).powi(datagrams), at_most = 0.0
  for lost in 0..=spares {
    at_most += exactly
    exactly *= F64(datagrams - lost) / F64(lost + 1) * rate / (1.0 - rate)
  }

  1.0 - at_most.powi(group_count(size))
}

test "with 16, losing one datagram in 100 loses fewer than one segment in 500" {
  expect chance_of_loss(16, 0.01) < 1.0 / 500.0

  // That's by the layout. This tries it.
  sent = send(500_000, 16)
  var rng = random.new(1)
  for _ in 0..500 {
    places = List.filled_by(sent.datagrams.size, place => place)
    sent.expect_to_survive(places.filter(_ => rng.below(100) == 0))
  }
}

test "README.md's table has the odds" {
  expect (1.0 / chance_of_loss(8, 0.01)).round() == 13.0
  expect (1.0 / chance_of_loss(8, 0.001)).round() == 358_208.0
  expect (1.0 / chance_of_loss(16, 0.01)).round() == 3889.0
  expect (1.0 / chance_of_loss(32, 0.03)).round() == 5257.0
}
