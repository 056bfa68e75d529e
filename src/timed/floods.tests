// Which requests are answered first when many are waiting.
//
// A simulated socket holds 256 datagrams, and work takes no time. So these tests pile requests up
// by pausing the server, and slow/flood.stet tries a flood that the server can't keep up with.
import tasks
import server/scenarios { main_host }
import /share/wire { Question }
import /src/watch/line { Line }
import /testing/box { with_box }
import /testing/cabin { join }
import /testing/scene { answers_to, dial, film, pass, poseidon, with_poseidon, with_server }

with scenarios

// Sends requests of every kind but a subscription, and doesn't wait for their replies.
fn flood(edit flooder: Line) {
  for number in 0..20 {
    for question in [Question.plan(u16(number), "poseidon"), :listing(0), :unsubscribe] {
      flooder.send(question)
    }
  }
}

test "the box keeps its subscription, and a plan holds, while cabins flood the server" {
  with_poseidon(7s, () => {
    start = Clock.monotonic()
    (heard, cabin) = with_box(95s, () => {
      cabin = join(poseidon)
      var flooders = List.filled_by(4, _ => dial())
      for edit flooder in flooders { expect flooder.ask(:listing(0)) is :listing(_) }
      for renewal in 1..=9 {
        pass(start + 10s * renewal - 50ms - Clock.monotonic())
        main_host().pause(99ms)
        tasks.each(edit flooders, (_, flooder) => flood(edit flooder))
      }

      cabin
    })

    cabin.expect_to_watch(heard)
    expect every slot in 0..13 { heard.any(one => one.header.slot == slot) }
  })
}

// The subscription goes ahead of the requests that are waiting, and they're all answered.
fn expect_to_be_heard_first(edit box: Line) {
  main_host().pause(50ms)
  for _ in 0..250 { box.send(:listing(0)) }
  box.send(:subscribe)

  answers = answers_to(box)
  expect answers.size == 251
  expect answers.find_where(answer => answer is :subscribed(_)) is some(place) and place < 10
}

test "a renewal that's due goes ahead of the requests that are waiting, and they're all answered" {
  with_server([film("short", 1)], "--slot 1m", () => {
    var box = dial()
    expect box.ask(:subscribe) is :subscribed(_)
    pass(each(10s, 29s))
    expect_to_be_heard_first(edit box)
  })
}

test "the first subscription after a start goes ahead of the requests that are waiting" {
  with_server([film("short", 1)], "--slot 1m", () => {
    var box = dial()
    expect box.ask(:listing(0)) is :listing(_)
    expect_to_be_heard_first(edit box)
  })
}

type Parting = falls_silent | unsubscribes
type Absence = Int where 10 <= it <= 200

test "a box that has been away for ten seconds or more is heard first, however it left" (
  parting: Parting,
  seconds: Absence,
) {
  with_server([film("short", 1)], "--slot 1m", () => {
    var box = dial()
    expect box.ask(:subscribe) is :subscribed(_)
    if parting is :unsubscribes { expect box.ask(:unsubscribe) == :unsubscribed }
    pass(1s * seconds)
    expect_to_be_heard_first(edit box)
  })
}

test "a flood of renewals doesn't shut the cabins out" {
  with_server([film("short", 1)], "--slot 1m", () => {
    var box = dial(), other = dial()
    expect box.ask(:subscribe) is :subscribed(_) and other.ask(:subscribe) is :subscribed(_)
    pass(10s)

    // The other's renewal stays due meanwhile.
    main_host().pause(50ms)
    for _ in 0..250 { box.send(:subscribe) }
    box.send(:listing(0))
    expect answers_to(box).find_where(answer => answer is :listing(_)) is some(place) and place < 10
  })
}

type Call = subscribe | unsubscribe | listing

// The calls are all waiting when the server next looks, and by then a renewal is due.
fn expect_last_word_to_count(calls: [Call]) {
  with_server([film("short", 1)], "", () => {
    var box = dial(), is_wanted = true
    expect box.ask(:subscribe) is :subscribed(_) and box.ask(:listing(0)) is :listing(_)
    pass(10500ms)

    main_host().pause(50ms)
    for call in calls {
      box.send(match call {
        :subscribe => :subscribe
        :unsubscribe => :unsubscribe
        :listing => :listing(0)
      })

      if call is not :listing { is_wanted = call is :subscribe }
    }

    settled_at = Clock.monotonic() + 1s
    while box.receive(settled_at) is not none {}
    expect (box.receive(settled_at + 2s) is not none) == is_wanted
  })
}

test "a box that unsubscribes and at once subscribes again is sent the channels" {
  expect_last_word_to_count([:unsubscribe, :subscribe])
}

type Calls = List<Call> where it.size <= 100

test "whatever a box sends in a burst, its last word decides whether it's sent the channels" (
  calls: Calls,
) {
  expect_last_word_to_count(calls)
}
