// Which spares the server sends and when, and what they add to a channel and to a cabin's buffer.
import tasks
import server/scenarios { main_host }
import /share/repair
import /share/wire { Header, Label, Ticket }
import /src/main
import /testing/box { record }
import /testing/cabin { join }
import /testing/scene { Film, dial, film, pass, poseidon, with_server }

with scenarios

test "spares follow their segment's pieces, and together they're spread over nine tenths of a slot" {
  feature = film("feature", 5600)
  with_server([feature], "--repair 2", () => {
    heard = record(slots: 1)
    expect heard.map(one => (one.at - heard[0].at).ms()) == [0, 150, 300, 450, 600, 750]

    (pieces, spares) = (heard[..4], heard[4..])
    expect pieces.all(one => one.is_piece())
    expect pieces.flat_map(piece => piece.bytes) == feature.contents

    first = pieces[0].header
    label = Label { size: 5600, checksum: first.label.checksum }
    header = Header { run: first.run, slot: 0, channel: 0, movie: 0, segment: 0, label }
    for number, bytes in repair.spares_for(feature.contents, 2) {
      spare = spares[number]
      expect spare.header == header and spare.part == :spare(u32(number)) and spare.bytes == bytes
    }
  })
}

test "every segment has its own spares, a silent channel has none, and without repair none has" {
  (option, full, last) = each(("--repair 3", 3, 2), ("--repair 0", 0, 0), ("", 0, 0))
  with_server([poseidon], "--segment-bytes 14000 --channels 3 {option}", () => {
    heard = record(slots: 8)
    firsts = heard.filter(one => one.part == :piece(0)).map(one => one.header)
    spares = heard.filter(one => one.is_spare()).map(one => one.header)

    // Two of the channels are silent for two slots each.
    expect firsts.size == 20 and spares.size == 18 * full + 2 * last
    for piece in firsts {
      own = spares.filter(spare => spare.slot == piece.slot and spare.channel == piece.channel)
      expect own.map(spare => spare.segment)
        == List.filled(if piece.segment == 5 { last } else { full }, piece.segment)
    }
  })
}

test "with --repair 16, spares add under 12% to a channel's bytes" {
  (option, bytes) = each(("--repair 16", 536_986), ("", 513_962))
  with_server([film("feature", 500_000)], option, () => {
    expect record(slots: 1).sum(one => one.datagram_size) == bytes and bytes <= 575_637
  })
}

test "the buffer is enough for the spares too, with less than a segment and its spares left over" {
  feature = film("feature", each(1, 4200, 4201, 30_000, 33_600))
  with_server([feature], "--segment-bytes 4200 --channels {each(1, 4)} --repair 16", () => {
    (heard, cabins) = tasks.all(
      () => record(slots: 28),
      () => List.filled_by(8, _ => {
        pass(1s)
        join(feature)
      }),
    )

    for cabin in cabins {
      slowest = cabin.delayed_by(100ms)
      held = slowest.most_bytes_held(slowest.received(heard))
      expect held <= cabin.ticket.buffer_bytes < held + 8400
    }
  })
}

// Runs a server, and returns what a cabin is told of its movie after that long.
fn plan_for_long_movie(feature: Film, option: Str, after: Duration) -> Ticket {
  options = "--listen 127.0.0.1:8090 --movies movies --channels 5 --segment-bytes 1000 {option}"
  server = main_host().start_command(options)

  // Reading 7,200 segments from the simulated disk takes longer than a scene waits for a start.
  expect scenarios.becomes_true(1m, () => server.stdout().contains("listening"))
  var cabin = dial()
  expect cabin.ask(:listing(0)) is :listing(listing)
    and listing.channels == 5
    and listing.longest_wait_ms == 482_000

  pass(after)
  ticket = join(feature).ticket
  server.signal(:term)
  expect server.wait_for_exit(1s) == 0
  Ticket { ..ticket, run: 0 }
}

test "repair changes nothing in a listing or a plan but the buffer" {
  feature = Film { title: "feature", contents: List.filled(7_200_000, u8(7)) }
  after = each(0s, 500s)
  scenarios.run(main.main, autostart: false, files: [("movies/feature", feature.contents)], () => {
    plain = plan_for_long_movie(feature, "", after)
    expect plan_for_long_movie(feature, "--repair 0", after) == plain

    // Each segment is one piece, and has two spares.
    expect plan_for_long_movie(feature, "--repair 16", after)
      == Ticket { ..plain, buffer_bytes: 3 * plain.buffer_bytes }
  })
}
