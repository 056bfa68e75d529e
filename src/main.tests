// These tests run the real main on a simulated network, disk and clock.
import crc
import tasks
import server/scenarios { checkpoint, run_command, send_sigterm, udp_connect_to, wait, write_bytes }
import /share/wire { Answer, Piece, Question, Request, Ticket }
import /testing/scene { abc, film, with_abc, with_server }

with scenarios

const jaws = film("jaws", 1550)
const titanic = film("titanic", 3200)

// Jaws has 16 segments and Titanic has 32. They need one channel and two, so two are left over.
fn with_two_movies(more_options: Str = "", scenario: fn()) {
  folder = [jaws, titanic, film(".hidden", 1), film("extras/poster", 1)]
  with_server(folder, "--segment-bytes 100 --channels 5 --max-wait 18s {more_options}", scenario)
}

// Sends a datagram, and returns the next one that arrives, which is empty if none does.
fn send(client: Str, bytes: [u8]) -> List<u8> {
  udp_connect_to(client, 8090)
  write_bytes(client, bytes, 100ms).bytes()
}

fn ask_with(token: u64, client: Str, question: Question) -> Answer {
  var datagram = send(client, Request { id: 7, token, question }.encode())
  while wire.decode_piece(datagram) is not none { datagram = send(client, []) }
  reply = wire.decode_reply(datagram) else panic("no reply")
  expect reply.id == 7
  reply.answer
}

fn token_of(client: Str) -> u64 {
  :token(token) = ask_with(0, client, :listing(0)) else panic("no token")
  token
}

fn ask(client: Str, question: Question) -> Answer { ask_with(token_of(client), client, question) }

fn plan_for(client: Str, title: Str, cabin: u16 = 1) -> Ticket {
  :plan(ticket) = ask(client, :plan(cabin, title)) else panic("no plan")
  ticket
}

test "the movies are listed in order of title" {
  with_two_movies(() => {
    expect ask("cabin", :listing(0)) is :listing(first) and first.title == "jaws"
    expect ask("cabin", :listing(1)) is :listing(second)
      and second.title == "titanic"
      and second.size == 3200
      and second.movie_count == 2
    expect ask("cabin", :listing(2)) == :refused(:no_such_movie)
  })
}

test "a cabin is told its plan, its wait and its buffer" {
  with_two_movies(() => {
    expect ask("cabin", :listing(1)) is :listing(listing)
      and listing.channels == 3
      and listing.longest_wait_ms == 10_000

    // Slot 0 went on the air a second after the server started, so slot 18 is on it now.
    wait(19s)
    ticket = plan_for("cabin", "titanic")
    expect ticket.movie == 1 and ticket.start_slot == 24 and ticket.slot_ms == 1000
    expect 6000 < ticket.wait_ms <= 7000 and ticket.buffer_bytes == 1900
    expect ticket.legs == [
      wire.Leg { channel: 4, first_segment: 0, segment_count: 8 },
      wire.Leg { channel: 3, first_segment: 8, segment_count: 16 },
      wire.Leg { channel: 2, first_segment: 24, segment_count: 8 },
    ]
    expect ask("cabin", :plan(1, "speed 2")) == :refused(:no_such_movie)
  })
}

test "the server won't start unless it can keep to the longest wait" {
  scenarios.run(main, autostart: false, files: [("movies/titanic", titanic.contents)], () => {
    (limits, reason) = each(
      ("--channels 2 --max-wait 10s", "need 3 channels"),
      ("--max-wait 2999ms", "needs a --max-wait of at least 3s"),
      ("--max-wait 1ms", "needs a --max-wait of at least 3s"),
      ("--slot 200ms --max-wait 679ms", "needs a --max-wait of at least 680ms"),
      ("--slot 10ms --max-wait 1ms", "needs a --max-wait of at least 129ms"),
    )
    ended = run_command("--listen 127.0.0.1:8090 --movies movies --segment-bytes 100 {limits}")
    expect ended.exit_code == 1 and ended.stderr.contains(reason)
  })
}

test "an option that's out of range is refused" {
  scenarios.run(main, autostart: false, () => {
    bad = each(
      "--channels 1025",
      "--slot 0s",
      "--slot 10500us",
      "--segment-bytes 0",
      "--max-wait 25h",
      "--repair 65",
      "--repair -1",
      "--repair some",
      "--channels 65 --segment-bytes 16777216",
    )
    expect run_command("--listen 127.0.0.1:8090 --movies movies {bad}").exit_code == 2
  })
}

test "only the box's address may subscribe" {
  with_two_movies("--box 10.1.2.3", () => {
    expect ask("cabin", :subscribe) == :refused(:not_the_box)
    expect ask("cabin", :plan(1, "jaws")) is :plan(_)
  })
}

test "of many who subscribe at once, four get in" {
  with_two_movies(() => {
    answers = simulate(only: [], () => tasks.map_index(6, box => ask("box-{box}", :subscribe)))
    expect answers.count(answer => answer is :subscribed(lease) and lease.channel_count == 5) == 4
    expect answers.count(answer => answer == :refused(:too_many_boxes)) == 2
  })
}

test "a subscription's place is freed when it's ended, or when it lapses" {
  with_two_movies(() => {
    for box in ["a", "b", "c", "d", "a"] { expect ask(box, :subscribe) is :subscribed(_) }
    expect ask("e", :subscribe) == :refused(:too_many_boxes)
    expect ask("a", :unsubscribe) == :unsubscribed
    expect ask("e", :subscribe) is :subscribed(_)
    wait(30s)
    expect ask("f", :subscribe) is :subscribed(_)
  })
}

data Heard { at_ms: Int, piece: Piece }

// Returns the pieces that the box gets in that time. With a token, it subscribes every ten seconds.
fn listen(box: Str, duration: Duration, renews_with: u64? = none) -> List<Heard> {
  var heard = List<Heard>(), renews_at_ms = 0
  end_ms = checkpoint().at + duration.ms()
  while checkpoint().at < end_ms {
    var request = List<u8>()
    if renews_with is some(token) and checkpoint().at >= renews_at_ms {
      request = Request { id: 1, token, question: :subscribe }.encode()
      renews_at_ms = checkpoint().at + 10_000
    }

    datagram = write_bytes(box, request, Duration.from_ms(end_ms - checkpoint().at)).bytes()
    if wire.decode_piece(datagram) is some(piece) {
      heard.push(Heard { at_ms: checkpoint().at, piece })
    }
  }

  heard
}

// Returns what a cabin plays if it follows its plan, and takes only segments that are on time.
fn played(ticket: Ticket, issued_at_ms: Int, heard: [Heard]) -> List<u8> {
  var movie = List<u8>()
  for leg in ticket.legs {
    for step in 0..leg.segment_count {
      plays_at_ms = issued_at_ms + ticket.wait_ms + Int(leg.first_segment + step) * ticket.slot_ms
      for one in heard {
        is_mine = one.piece.header.channel == leg.channel
          and one.piece.header.slot == ticket.start_slot + step
        if is_mine and one.at_ms < plays_at_ms { movie.extend(one.piece.bytes) }
      }
    }
  }

  movie
}

test "a cabin that follows its plan gets the whole movie in time" {
  with_two_movies(() => {
    wait(each(0s, 999ms, 5500ms, 19s))
    wanted = each(jaws, titanic)
    token = token_of("box")
    ticket = plan_for("cabin", wanted.title)
    issued_at_ms = checkpoint().at
    expect played(ticket, issued_at_ms, listen("box", 45s, renews_with: token)) == wanted.contents
  })
}

fn channels_of(place: u16) -> u8 {
  :listing(listing) = ask("cabin", :listing(place)) else panic("no listing")
  listing.channels
}

test "cabins that ask at once all count, and one that asks again and again doesn't" {
  with_two_movies(() => {
    // Three cabins against one is just enough to move a channel.
    _ = simulate(only: [], () => tasks.map_index(6, caller => {
      if caller < 3 {
        plan_for("caller-{caller}", "jaws", u16(caller))
      } else {
        plan_for("caller-{caller}", "titanic", 9)
      }
    }))

    expect channels_of(0) == 2 and channels_of(1) == 3
    wait(90s)
    expect channels_of(0) == 3 and channels_of(1) == 2
  })
}

test "a plan still works after its movie has lost a channel" {
  with_two_movies(() => {
    for cabin in 10..20 { _ = plan_for("cabin", "jaws", u16(cabin)) }

    // The channels are divided at one minute. This plan starts in slot 56, and so needs all three
    // of Titanic's channels until slot 64.
    wait(52s)
    token = token_of("box")
    ticket = plan_for("cabin", "titanic")
    issued_at_ms = checkpoint().at
    expect ticket.start_slot == 56 and ticket.legs[0].channel == 4

    heard = listen("box", 45s, renews_with: token)
    expect played(ticket, issued_at_ms, heard) == titanic.contents
    expect heard.first_where(
      one => one.piece.header.channel == 4 and one.piece.header.movie == 0
    )?.piece.header.slot == 64
    expect channels_of(0) == 3 and channels_of(1) == 2
  })
}

test "each channel carries one checked segment in each slot" {
  with_two_movies(() => {
    :subscribed(lease) = ask("box", :subscribe) else panic("not subscribed")
    heard = listen("box", 20500ms)
    expect heard.size == 20 * 5
    for at, one in heard {
      Piece { header, bytes, .. } = one.piece
      expect header.run == lease.run and Int(header.slot) == at / 5 and header.channel == at % 5
      movie = if header.movie == 0 { jaws } else { titanic }
      expect bytes == movie.contents[Int(header.segment) * 100..].first_items(100)
      expect header.label.size == bytes.size
      expect header.label.checksum == crc.crc32(0, bytes)
    }
  })
}

test "a segment that's damaged on disk is never sent, and the others still are" {
  with_two_movies(() => {
    var damaged = copy titanic.contents
    damaged[250] ^= 1
    scenarios.main_host().edit_disk(disk => disk.files["movies/titanic"] = damaged)

    expect ask("box", :subscribe) is :subscribed(_)
    segments = listen("box", 25s)
      .filter(one => one.piece.header.movie == 1)
      .map(one => one.piece.header.segment)
    expect segments.has(1) and not segments.has(2) and segments.has(3)
  })
}

test "a large segment's pieces are paced across its slot" {
  with_server([titanic], "--segment-bytes 3200", () => {
    expect ask("box", :subscribe) is :subscribed(_)
    heard = listen("box", 2700ms)
    expect heard.map(one => one.at_ms - heard[0].at_ms) == [0, 300, 600, 1000, 1300, 1600]
    expect heard.map(one => one.piece.offset) == [0, 1400, 2800, 0, 1400, 2800]
    expect heard.flat_map(one => one.piece.bytes) == titanic.contents + titanic.contents
  })
}

test "the stream stops when the box unsubscribes, or its lease lapses" {
  with_two_movies(() => {
    for box in ["leaves", "vanishes"] { expect ask(box, :subscribe) is :subscribed(_) }
    expect ask("leaves", :unsubscribe) == :unsubscribed

    // Slot 29 goes on the air 30 seconds after the start, just before the lease lapses.
    expect listen("vanishes", 1m).last()?.piece.header.slot == 29
    expect listen("leaves", 1s).is_empty()
  })
}

test "a forged subscription gets one small reply, and no stream" {
  with_two_movies(() => {
    forged = Request { id: 1, token: token_of("forger"), question: :subscribe }.encode()
    expect 0 < send("victim", forged).size <= forged.size
    expect write_bytes("victim", [], 10s).bytes().is_empty()
  })
}

test "a token works only for the address that it was sent to" {
  with_two_movies(() => {
    token = token_of("cabin")
    expect ask_with(token, "cabin", :listing(0)) is :listing(_)
    expect ask_with(token, "forger", :listing(0)) is :token(other) and other != token
  })
}

test "a token lasts for at least five minutes, and at most ten" {
  with_two_movies(() => {
    wait(each(0s, 299s))
    token = token_of("cabin")
    wait(299s)
    expect ask_with(token, "cabin", :listing(0)) is :listing(_)
    wait(301s)
    expect ask_with(token, "cabin", :listing(0)) is :token(_)
  })
}

test "a datagram that isn't a request gets no reply" {
  with_two_movies(() => {
    expect send("cabin", "hello").is_empty()
    expect send("cabin", wire.Reply { id: 1, answer: :refused(:no_such_movie) }.encode()).is_empty()
  })
}

test "the server won't start without something to show" {
  files: [(Str, [u8])] = [("none/.hidden", "x"), ("blank/jaws", "")]
  scenarios.run(main, autostart: false, files: files, () => {
    (folder, reason) = each(("none", "there are no movies"), ("blank", "is empty"))
    ended = run_command("--listen 127.0.0.1:8090 --movies {folder}")
    expect ended.exit_code == 1 and ended.stderr.contains(reason)
  })
}

test "the server stops when it's told to" {
  with_two_movies(() => {
    since = checkpoint()
    send_sigterm()
    expect since.exit_codes() == [0] and checkpoint().at - since.at < 1000
  })
}

test "a disk that has hung is logged, and doesn't keep the server from answering or stopping" {
  with_two_movies(() => {
    start = checkpoint()
    scenarios.set_disk_fault(:stalled("movies"))
    wait(35s)
    expect start.was_logged("a channel is silent")
    expect ask("cabin", :listing(0)) is :listing(_)

    since = checkpoint()
    send_sigterm()
    expect since.exit_codes() == [0] and checkpoint().at - since.at < 1000
  })
}

fn withdraw(title: Str) { expect ask("box", :withdraw(title)) == :withdrawn }

// Returns each movie's title, channels and longest wait in ms.
fn listed() -> List<(Text, Int, Int)> {
  var listings = List<wire.Listing>()
  while ask("cabin", :listing(u16(listings.size))) is :listing(listing) { listings.push(listing) }
  expect ask("cabin", :listing(u16(listings.size))) == :refused(:no_such_movie)
  expect listings.all(listing => listing.movie_count == listings.size)
  listings.map(listing => (copy listing.title, Int(listing.channels), Int(listing.longest_wait_ms)))
}

fn expect_all_listed() {
  expect listed() == [("a", 3, 18_000), ("b", 3, 18_000), ("c", 2, 34_000)]
}

test "a withdrawn movie leaves the listing, and the others get its channels" {
  with_abc(() => {
    expect_all_listed()
    withdraw("b")
    wait(each(1001ms, 3s, 2m))
    expect listed() == [("a", 4, 10_000), ("c", 4, 10_000)]
    expect ask("cabin", :plan(1, "b")) == :refused(:no_such_movie)
    expect plan_for("cabin", "c").movie == 2
  })
}

test "a withdrawn movie is refused and unlisted at once, even before the next slot" {
  with_abc("--slot 1m --max-wait 2h", () => {
    withdraw("b")
    expect listed().map(movie => copy movie.0) == ["a", "c"]
    expect ask("cabin", :plan(1, "b")) == :refused(:no_such_movie)
  })
}

test "a movie that moves up in the listing keeps its own size" {
  with_two_movies(() => {
    withdraw("jaws")
    expect ask("cabin", :listing(0)) is :listing(first)
      and first.title == "titanic"
      and first.size == 3200
  })
}

fn crowd_for(title: Str) {
  for cabin in 1..=20 { _ = plan_for("cabin", title, u16(cabin)) }
}

test "long slots put a division off until the first slot that begins after the minute" {
  with_abc("--slot 50s --max-wait 2h", () => {
    began = Clock.monotonic()
    crowd_for("c")
    wait(began + 90s - Clock.monotonic())
    expect listed().map(movie => movie.1) == [3, 3, 2]
    wait(began + 110s - Clock.monotonic())
    expect listed().map(movie => movie.1) == [1, 1, 6]
  })
}

test "withdrawing a movie again succeeds, and neither logs it nor divides the channels" {
  with_abc(() => {
    since = checkpoint()
    withdraw("b")
    wait(2s)
    crowd_for("c")
    withdraw("b")
    wait(3s)
    expect listed() == [("a", 4, 10_000), ("c", 4, 10_000)]
    expect since.log_lines().size == 1 and since.was_logged("withdrew b")
  })
}

test "a withdrawal does nothing if it's from another address, lacks a token or has an unknown title" {
  (box, refusal) = each(("127.0.0.2", wire.Refusal.not_the_box), ("127.0.0.1", :no_such_movie))
  with_abc("--box {box}", () => {
    since = checkpoint()
    if refusal is :not_the_box { expect ask("other", :withdraw("b")) == :refused(refusal) }
    for title in ["zz", "", "B"] { expect ask("other", :withdraw(title)) == :refused(refusal) }
    for token in [0, token_of("other")] {
      expect ask_with(token, "box", :withdraw("b")) is :token(_)
    }

    wait(3s)
    expect_all_listed()
    expect since.log_lines() == []
  })
}

test "the channels are still divided by popularity each minute after a withdrawal" {
  with_abc(() => {
    (before, after) = each((0s, 65s), (50s, 15s))
    wait(before)
    withdraw("b")
    wait(each(0s, 2s))
    crowd_for("c")
    wait(after)
    expect listed() == [("a", 2, 34_000), ("c", 6, 4000)]
  })
}

test "a withdrawal divides the channels by popularity, and a refused request doesn't count" {
  with_abc(() => {
    crowd_for("c")
    withdraw("b")
    wait(3s)
    expect listed() == [("a", 2, 34_000), ("c", 6, 4000)]

    for cabin in 1..=20 {
      expect ask("cabin", :plan(u16(cabin), "b")) == :refused(:no_such_movie)
    }

    wait(2m)
    expect listed() == [("a", 2, 34_000), ("c", 6, 4000)]
  })
}

test "the server runs on with every movie withdrawn, and a restart brings them back" {
  with_abc(() => {
    for movie in abc { withdraw(movie.title) }
    expect listed() == []
    wait(3s)
    expect ask("box", :subscribe) is :subscribed(_)
    expect write_bytes("box", [], 2m).bytes().is_empty()
    withdraw("a")

    scenarios.start([])
    expect_all_listed()
    for movie in abc {
      expect scenarios.read_file_bytes("movies/{movie.title}") == movie.contents
    }
  })
}
