// How long a subscription lasts when the server is held up and the box doesn't renew it.
import server/scenarios { main_host }
import /testing/scene { dial, film, pass, with_server }

with scenarios

test "a box that isn't renewing gets 30 seconds of the stream, however long the server is held up" {
  with_server([film("short", 1)], "", () => {
    var box = dial(), pieces = 0
    pass(1500ms)
    expect box.ask(:subscribe) is :subscribed(_)
    main_host().pause(each(1ms, 5s, 45s))
    while box.receive(Clock.monotonic() + 1m) is not none { pieces += 1 }
    expect pieces == 30
  })
}

test "a hold-up while the server has nothing to send doesn't use up a lease" {
  with_server([film("short", 2800)], "--slot 1m", () => {
    // A slot's two pieces go 27 seconds apart, and the hold-up begins between them. The box doesn't
    // renew, as if its token had just run out.
    var box = dial(), pieces = 0
    pass(52s)
    expect box.ask(:subscribe) is :subscribed(_)
    pass(9s)
    main_host().pause(29s)
    while box.receive(Clock.monotonic() + 2m) is not none { pieces += 1 }
    expect pieces == 2
  })
}
