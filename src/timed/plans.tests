// Cabins follow their plans by the clock, whenever they join and however the channels move.
import tasks
import server/scenarios
import /testing/box { Heard, handovers, with_box }
import /testing/cabin { Cabin, join }
import /testing/scene { Choice, bill, film, pass, poseidon, with_bill, with_poseidon, with_server }

with scenarios

test "plans hold by the clock for slots of any length, and segments of many pieces" {
  slot = each(10ms, 30ms, 200ms, 1s, 7s)
  with_poseidon(slot, () => {
    // They join at different points of a slot, all through the timetable's round of eight.
    (heard, cabins) = with_box(slot * 22 + 1s, () => List.filled_by(12, _ => {
      cabin = join(poseidon)
      pass(slot * 7 / 10)
      cabin
    }))

    for cabin in cabins { cabin.expect_to_watch(heard) }
  })
}

test "the buffer is enough, with less than a segment to spare, however the movie ends" {
  feature = film("feature", each(1, 100, 101, 250, 1201, 1550, 1599, 1600))
  with_server([feature], "--segment-bytes 100 --channels {each(1, 3, 5)}", () => {
    (heard, cabins) = with_box(55s, () => List.filled_by(16, _ => {
      pass(1s)
      join(feature)
    }))

    for cabin in cabins {
      cabin.expect_to_watch(heard)

      // It's for the cabin whose ticket is slowest to arrive.
      slowest = cabin.delayed_by(100ms)
      slowest.expect_to_watch(heard)
      expect cabin.ticket.buffer_bytes < slowest.most_bytes_held(slowest.received(heard)) + 100
      expect cabin.ticket.buffer_bytes <= feature.contents.size
    }
  })
}

test "the buffer is enough for a cabin whose ticket took a millisecond longer than the pieces" {
  feature = film("feature", 1600)
  with_server([feature], "--segment-bytes 100", () => {
    (heard, cabin) = with_box(25s, () => join(feature))
    cabin.delayed_by(1ms).expect_to_watch(heard)
  })
}

// For 20 seconds, the ship is keen on one movie. Twelve cabins ask for it at once, and then a few
// others ask for each movie in turn.
data Craze { favorite: Choice, offset_ms: u8 }

type Voyage = List<Craze> where it.size <= 24

fn sail(voyage: [Craze]) -> (List<Heard>, List<Cabin>) {
  with_box(20s * voyage.size + 4m, () => voyage.flat_map(craze => {
    offset = Duration.from_ms(craze.offset_ms)
    pass(offset)
    var cabins = tasks.map_index(12, number => join(bill[craze.favorite], u16(number)))
    for number, other in bill {
      pass(5s)
      cabins.push(join(other, u16(100 + number)))
    }

    pass(5s - offset)
    cabins
  }))
}

// Returns how many times a channel changed hands.
fn check_voyage(voyage: [Craze]) -> Size {
  var moves = 0
  with_bill(() => {
    (heard, cabins) = sail(voyage)
    for cabin in cabins {
      expect 10_000 < cabin.ticket.wait_ms <= 90_000
      cabin.expect_to_watch(heard)
    }

    moves = handovers(heard).size
  })

  moves
}

test "every plan holds while the channels move back and forth between three movies" {
  // Some crazes last long enough for the channels to move, and some end while they're booked.
  favorites: List<Choice> = [0, 0, 1, 1, 1, 2, 2, 0, 2, 1, 0, 0, 2, 2, 1, 1]
  voyage = favorites.flat_map(favorite => List.filled(3, Craze { favorite, offset_ms: 0 }))
  expect check_voyage(voyage) >= 20
}

test "every plan holds, whatever the cabins ask for" (voyage: Voyage) { _ = check_voyage(voyage) }
