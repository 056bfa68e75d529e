// What the cabins get when the server is held up by a pause, by its disk or by other work.
import sim
import tasks
import server/scenarios { checkpoint, main_host }
import /share/wire
import /src/main
import /src/pace
import /testing/box { Heard, with_box }
import /testing/cabin { Cabin, join }
import /testing/scene { film, pass, poseidon, with_poseidon, with_program }

with scenarios

test "a cabin that asks during or after a hold-up is told the right wait" {
  slot = each(10ms, 200ms, 1s)
  (begins, lasts) = (slot * each(1, 5, 9) / 10, each(60ms, 101ms, 700ms, 5s))
  with_poseidon(slot, () => {
    (heard, cabins) = with_box(lasts + slot * 18 + 1s, () => {
      pass(slot * 2 + begins)
      main_host().pause(lasts)
      pass(lasts - 1ms)
      List.filled_by(4, _ => {
        cabin = join(poseidon)
        pass(slot / 5)
        cabin
      })
    })

    for cabin in cabins { cabin.expect_to_watch(heard) }
  })
}

// Holds the server up, from `ahead` before the cabin's wait is over.
fn watch_through_hold_up(slot: Duration, ahead: Duration, lasts: Duration) -> (List<Heard>, Cabin) {
  with_box(lasts + slot * 14 + 1s, () => {
    cabin = join(poseidon)
    pass(cabin.plays_at(0) - ahead - Clock.monotonic())
    main_host().pause(lasts)
    cabin
  })
}

test "a hold-up just before a slot's last piece is logged, and delays the movie by no more" {
  with_poseidon(1s, () => {
    // The last piece is due 190 ms before the slot ends, so it's 245 ms late.
    since = checkpoint()
    (heard, cabin) = watch_through_hold_up(1s, ahead: 195ms, lasts: 250ms)
    expect since.log_lines().size == 1 and since.was_logged("put the timetable off by 245ms")
    cabin.delayed_by(245ms).expect_to_watch(heard)
  })
}

test "a hold-up that isn't logged makes no piece late" {
  slot = each(10ms, 33ms, 200ms, 999ms, 1s)

  // A sleep can overrun by a millisecond, so 99 ms is the longest that's sure to be made up.
  lasts = each(90ms, 99ms)

  // It begins just before segment 0's last piece, in the middle of its slot, or before its first.
  ahead = pace.grace(slot) + (slot * each(20, 50, 101) / 100).round_up(1ms)
  with_poseidon(slot, () => {
    since = checkpoint()
    (heard, cabin) = watch_through_hold_up(slot, ahead, lasts)
    expect since.log_lines().is_empty()
    cabin.expect_to_watch(heard)
  })
}

test "a hold-up that's longer than a lease skips nothing, if the box went on renewing" {
  with_poseidon(1s, () => {
    (heard, cabin) = watch_through_hold_up(1s, ahead: each(1s, 500ms, 100ms), lasts: 45s)
    cabin.expect_to_miss_nothing(heard)
  })
}

test "a slow disk holds nothing up, if it has the next slot read by the end of this one" {
  with_poseidon(1s, () => {
    since = checkpoint()
    (heard, cabin) = with_box(15s, () => {
      cabin = join(poseidon)

      // A slot's reads begin with the slot before it. These ones take 800 ms.
      pass(cabin.plays_at(0) - 50ms - Clock.monotonic())
      main_host().set_disk_fault(:stalled("movies"))
      pass(850ms)
      main_host().set_disk_fault(:ok)
      cabin
    })

    expect since.log_lines() == []
    cabin.expect_to_watch(heard)
  })
}

test "a disk that's too slow puts the timetable off, and nothing is skipped" {
  with_poseidon(1s, () => {
    since = checkpoint()
    (heard, cabin) = with_box(45s, () => {
      cabin = join(poseidon)
      pass(cabin.plays_at(0) - 1050ms - Clock.monotonic())
      main_host().set_disk_fault(:stalled("movies"))
      pass(each(2s, 15s))
      main_host().set_disk_fault(:ok)
      cabin
    })

    expect since.log_lines().size == 1 and since.was_logged("put the timetable off")
    cabin.expect_to_miss_nothing(heard)
  })
}

// Work takes no time in a scene. So this stands in for a flood of requests, or for checking large
// segments, with a task that takes the server's core for `turn` whenever it can.
fn busy_main(turn: Duration) -> u8 {
  tasks.cancel_when(main.main, () => {
    while tasks.sleep(0s) is :woke { sim.block_core(turn) }
  })
}

fn expect_no_stall(turn: Duration, slot: Duration, pieces: Size) {
  feature = film("feature", 2 * pieces * wire.max_piece_size)
  options = "--segment-bytes {pieces * wire.max_piece_size} --channels 1 --slot {slot}"
  with_program(() => busy_main(turn), [feature], options, () => {
    since = checkpoint()
    (heard, cabin) = with_box(slot * 7, () => join(feature))
    expect since.log_lines() == []
    cabin.expect_to_watch(heard)
  })
}

test "other work in turns of 10 ms doesn't hold up pieces that are due twice as often" {
  expect_no_stall(turn: 10ms, slot: 1s, pieces: 200)
}

type TurnMs = Int where 1 <= it <= 20
type SlotMs = Int where 200 <= it <= 3000
type PieceCount = Int where 1 <= it <= 200

test "no movie stalls for work that takes short turns, however close together the pieces are" (
  turn_ms: TurnMs,
  slot_ms: SlotMs,
  pieces: PieceCount,
) {
  expect_no_stall(Duration.from_ms(turn_ms), Duration.from_ms(slot_ms), pieces)
}
