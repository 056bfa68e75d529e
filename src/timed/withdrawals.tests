// What's on the air after a withdrawal, and what becomes of the plans that were issued before it.
import tasks
import server/scenarios { checkpoint, main_host }
import /share/wire { Answer }
import /testing/box { handovers, record, with_box }
import /testing/cabin { Cabin, try_to_join }
import /testing/scene {
  Choice, answers_to, bill, dial, pass, poseidon, with_abc, with_bill, with_poseidon,
}

with scenarios

fn withdraw(title: Str) {
  var box = dial()
  expect box.ask(:withdraw(title)) == :withdrawn
}

test "a channel that the remaining movie can't use falls silent, and has no spares" {
  (option, spares_each) = each(("", 0), ("--repair 16", 2))
  with_abc(option, () => {
    pass(each(0s, 5500ms))
    for title in ["a", "b"] { withdraw(title) }
    pass(each(2001ms, 3s))
    var cabin = dial()
    expect cabin.ask(:listing(0)) is :listing(listing)
      and listing.title == "c"
      and listing.channels == 7
      and listing.longest_wait_ms == 3000

    heard = record(slots: 10)
    pieces = heard.filter(one => one.is_piece()).map(one => one.header)
    spares = heard.filter(one => one.is_spare()).map(one => one.header)
    channels = Set.of(pieces.map(piece => piece.channel))
    expect channels.size == 7 and pieces.all(piece => piece.movie == 2)
    expect spares.all(spare => spare.movie == 2 and channels.has(spare.channel))
    for channel in channels {
      expect spares.count(spare => spare.channel == channel) == 10 * spares_each
    }
  })
}

// After a pause, four cabins ask for a movie at once. Meanwhile, two senders at the box may
// withdraw one.
data Rush { after_seconds: PauseSeconds, wanted: Choice, withdrawn: Choice? }

type PauseSeconds = Int where 0 <= it <= 40
type Rushes = List<Rush> where it.size <= 10

// `withdrawn_at` has when the box was told, for each movie that was withdrawn earlier.
fn rush_in(rush: Rush, withdrawn_at: Map<Int, MonotonicTime>) -> List<Cabin> {
  (joined, _) = tasks.all(
    () => tasks.map_index(4, number => try_to_join(bill[rush.wanted], u16(number))),
    () => if rush.withdrawn is some(movie) {
      tasks.each_index(2, _ => withdraw(bill[movie].title))
    },
  )

  cabins = joined.filter_map(cabin => cabin)
  if withdrawn_at.has(rush.wanted) {
    expect cabins.is_empty()
  } else if rush.withdrawn != rush.wanted {
    expect cabins.size == 4
  }

  cabins
}

fn check_rushes(rushes: [Rush]) {
  with_bill(() => {
    since = checkpoint()
    (heard, (cabins, withdrawn_at)) = with_box(
      1s * rushes.sum(rush => rush.after_seconds) + 5m,
      () => {
        var joined = List<Cabin>(), told_at = Map<Int, MonotonicTime>()
        for rush in rushes {
          pass(1s * rush.after_seconds)
          joined.append(rush_in(rush, told_at))
          if rush.withdrawn is some(movie) { _ = told_at.get_or_insert(movie, Clock.monotonic()) }
        }

        (joined, told_at)
      },
    )

    for cabin in cabins {
      expect 10_000 < cabin.ticket.wait_ms <= 90_000
      cabin.expect_to_watch(heard)
    }

    // Two slots after its withdrawal, a movie is only on the channels that a plan still needs.
    for one in heard {
      if withdrawn_at.get(one.header.movie) is some(at) and one.at > at + 10s {
        expect cabins.any(cabin => cabin.still_needs(one.header))
      }
    }

    _ = handovers(heard)
    expect since.log_lines().size == withdrawn_at.size
  })
}

test "plans hold through withdrawals, and a withdrawn movie is only sent for them" (
  rushes: Rushes,
) {
  check_rushes(rushes)
}

test "of requests that pile up, those before a withdrawal get plans that hold, and none after it" {
  with_poseidon(1s, () => {
    (heard, cabins) = with_box(20s, () => {
      var caller = dial()
      expect caller.ask(:listing(0)) is :listing(_)
      main_host().pause(50ms)
      for number in 0..41 {
        caller.send(
          if number == 20 { :withdraw("poseidon") } else { :plan(u16(number), "poseidon") }
        )
      }

      pass(60ms)
      told_at = Clock.monotonic()
      answers = answers_to(caller)
      expect answers[20..] == [Answer.withdrawn] + List.filled(20, Answer.refused(:no_such_movie))
      answers[..20].map(answer => {
        :plan(ticket) = answer else panic("no plan")
        Cabin { film: poseidon, ticket, told_at }
      })
    })

    for cabin in cabins { cabin.expect_to_watch(heard) }
  })
}
