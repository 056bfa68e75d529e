// These tests run the real server and the real viewer together, on a simulated machine.
import file_details
import io
import net
import tasks
import server/scenarios {
  CommandResult, HostProcess, host, kill, main_host, run_command, start, wait,
}
import /testing/noise { noise }
import /testing/scene { Film, abc, dial, film, with_abc, with_server }

with scenarios

// Viewers also call from other machines.
const anywhere = "0.0.0.0"

// It has 40 segments of two pieces.
const titanic = film("titanic", 60_000)

fn with_two_movies(more_options: Str = "", scenario: fn()) {
  options = "--segment-bytes 1500 --channels 7 {more_options}"
  with_server([film("jaws", 7), titanic], options, anywhere, scenario)
}

// Its title is "titanic", whatever it holds.
fn with_one_movie(movie: [u8], options: Str, scenario: fn()) {
  with_server([Film { title: "titanic", contents: movie }], options, anywhere, scenario)
}

fn start_watching(arguments: Str) -> HostProcess {
  main_host().start_command("--server 127.0.0.1:8090 {arguments}", program: "watch")
}

// A scene gives this address to its second machine.
const box_address = "10.0.0.2"

fn start_on_box() -> HostProcess {
  host("box").start_command("--server server:8090 titanic", program: "watch")
}

test "the movies are listed" {
  with_two_movies(() => {
    expect run_command("--server 127.0.0.1:8090", program: "watch").stdout
      == "jaws: 1 channel, a wait of up to 3s\ntitanic: 6 channels, a wait of up to 4s\n"
  })
}

test "viewers who join at different times each see the whole movie" {
  with_two_movies(() => {
    var viewers = List<HostProcess>()
    for cabin in 1..=3 {
      viewers.push(start_watching("--cabin {cabin} titanic"))
      wait(9500ms)
    }

    for viewer in viewers {
      expect viewer.wait_for_exit(1m) == 0 and viewer.stdout_bytes() == titanic.contents
    }
  })
}

test "a viewer outlasts its token" {
  with_two_movies("--slot 30s", () => {
    viewer = start_watching("titanic")
    expect viewer.wait_for_exit(25m) == 0 and viewer.stdout_bytes() == titanic.contents
  })
}

test "a server that's held up skips nothing" {
  with_two_movies("--box {box_address}", () => {
    viewer = start_on_box()
    wait(each(500ms, 4200ms, 12s))
    main_host().pause(7s)
    expect viewer.wait_for_exit(2m) == 0 and viewer.stdout_bytes() == titanic.contents
  })
}

test "a viewer is told when the server goes away or restarts" {
  with_two_movies("--box {box_address}", () => {
    viewer = start_on_box()
    wait(5s)
    kill()
    does_restart = each(false, true)
    if does_restart { start([]) }
    expect viewer.wait_for_exit(2m) == 1
    expect viewer.stderr().contains(if does_restart { "has restarted" } else { "has gone" })
  })
}

test "a viewer whose player has gone ends, and frees its place" {
  with_two_movies(() => {
    for _ in 0..5 {
      viewer = main_host()
        .start_command("--server 127.0.0.1:8090 titanic", program: "watch", has_piped_output: true)
      viewer.close_output()
      expect viewer.wait_for_exit(5s) == 1 and viewer.stderr().contains("starts in")
    }
  })
}

test "an unknown title is refused" {
  with_two_movies(() => {
    viewer = start_watching("speed")
    expect viewer.wait_for_exit(5s) == 1 and viewer.stderr().contains("there's no such movie")
  })
}

test "a viewer that's cut off for a while says what it lost, and shows the rest" {
  with_two_movies("--box {box_address}", () => {
    viewer = start_on_box()
    wait(4s)
    scenarios.partition([host("box")])
    wait(3s)
    scenarios.heal_network()
    expect viewer.wait_for_exit(2m) == 1

    report = viewer.stderr()
    kept = List
      .filled_by(40, segment => segment)
      .filter(segment => not report.contains("segment {segment} was lost"))
    expect 0 < kept.size < 40
    expect viewer.stdout_bytes()
      == kept.flat_map(segment => copy titanic.contents[segment * 1500..][..1500])
  })
}

test "a viewer keeps its subscription when a flood crowds out its first renewals" {
  with_two_movies("--box {box_address}", () => {
    viewer = start_on_box()
    var flooder = dial()
    wait(5s)

    // The server's socket is full for all of this time.
    main_host().pause(20s)
    for _ in 0..300 { flooder.send(:listing(0)) }
    expect viewer.wait_for_exit(2m) == 0 and viewer.stdout_bytes() == titanic.contents
  })
}

// Changes those segments of the server's only movie on disk, and has a viewer watch it.
fn expect_to_lose(damaged: [Bool], options: Str) {
  movie = titanic.contents[..damaged.size * 1500]
  with_one_movie(movie, "--segment-bytes 1500 {options}", () => {
    var on_disk = copy movie, kept = List<u8>()
    for segment, is_damaged in damaged {
      if is_damaged {
        on_disk[segment * 1500] ^= 1
      } else {
        kept.extend(movie[segment * 1500..][..1500])
      }
    }

    main_host().edit_disk(disk => disk.files["movies/titanic"] = on_disk)
    viewer = start_watching("titanic")
    expect viewer.wait_for_exit(30m) == if damaged.has(true) { 1 } else { 0 }
    expect viewer.stdout_bytes() == kept
    for segment, is_damaged in damaged {
      expect viewer.stderr().contains("segment {segment} was lost") == is_damaged
    }
  })
}

test "a viewer says what it lost, and ends, when the only movie has been overwritten" {
  expect_to_lose([true, true, true], "")
}

type Damage = List<Bool> where 1 <= it.size <= 9
type SlotSeconds = Int where 1 <= it <= 60
type FewChannels = Int where 1 <= it <= 4

test "whatever is damaged, a viewer shows just the rest, and ends" (
  damaged: Damage,
  slot_seconds: SlotSeconds,
  channels: FewChannels,
) {
  expect_to_lose(damaged, "--slot {slot_seconds}s --channels {channels} --max-wait 20m")
}

// Work takes no time in a scene, so this sleeps for half a slot in place of checking and handing
// over each segment. A simulated socket holds 256 datagrams, which is about 26 slots.
fn expect_to_keep_up(segment_count: Size, joins_after: Duration) {
  movie = titanic.contents[..segment_count * 50]
  with_one_movie(movie, "--slot 100ms --segment-bytes 50", () => {
    wait(joins_after)
    var box = dial(), shown = List<u8>()
    :subscribed(lease) = box.ask(:subscribe) else panic("not subscribed")
    :plan(ticket) = box.ask(:plan(1, "titanic")) else panic("no plan")
    listen(edit box, lease, ticket, outcome => {
      :whole(bytes) = outcome else panic("a segment didn't come whole")
      _ = tasks.sleep(50ms)
      shown.append(bytes)
    })

    expect shown == movie
  })
}

test "a viewer goes on listening while it hands over a leg that has been waiting" {
  expect_to_keep_up(1024, joins_after: 12500ms)
}

type MovieLength = Int where 256 <= it <= 1200
type JoiningSlot = Int where 0 <= it < 1536

test "a viewer keeps up, whichever long movie it watches and whenever it joins" (
  segment_count: MovieLength,
  slot: JoiningSlot,
) {
  expect_to_keep_up(segment_count, joins_after: 100ms * slot)
}

fn expect_to_outlast(movie: [u8], options: Str, begins: Duration, lasts: Duration) {
  with_one_movie(movie, "--box {box_address} {options}", () => {
    viewer = start_on_box()
    wait(begins)
    main_host().pause(lasts)
    expect viewer.wait_for_exit(30m) == 0 and viewer.stdout_bytes() == movie
    expect not viewer.stderr().contains("lost")
  })
}

fn expect_to_report_death(movie: [u8], options: Str, after: Duration) {
  with_one_movie(movie, "--box {box_address} {options}", () => {
    viewer = start_on_box()
    wait(after)
    kill()
    exit_code = viewer.wait_for_exit(1m)

    // It may have had the whole movie by then.
    if viewer.stdout_bytes() == movie { return }
    expect exit_code == 1 and viewer.stderr().contains("the server has gone")
    expect movie.starts_with(viewer.stdout_bytes())
  })
}

test "a hold-up that begins just before a renewal only delays the movie" {
  (begins, lasts) = each((9s, 22s), (5s, 28s), (9s, 28s), (19s, 25s))
  expect_to_outlast(noise(64_000), "--segment-bytes 1000", begins, lasts)
}

test "a hold-up that begins while the server is reading a segment only delays the movie" {
  // With slots this short, it's reading for over half of the time.
  begins = 70ms + 1ms * each(0..10)
  expect_to_outlast(noise(16 * 1400), "--slot 10ms --segment-bytes 1400", begins, 29_999ms)
}

test "a server that's killed is reported within a minute, and the output is the movie's start" {
  expect_to_report_death(noise(64_000), "--segment-bytes 1000", after: 9s)

  // Here the rest of the movie is long overdue before the renewals run out.
  expect_to_report_death(noise(64_000), "--segment-bytes 1000 --slot 100ms", after: 1s)
}

// A movie of 16 segments, and a time while it's being watched. Generated numbers lean toward small
// ones, so the slot's length is drawn from a list.
data Sitting { slot: SlotChoice, pieces: FewPieces, percent: Percent }

type SlotChoice = Int where 0 <= it < slots.size
type FewPieces = Int where 1 <= it <= 2
type Percent = Int where 0 <= it <= 100

const slots = [1s, 10ms, 1m, 25s, 7s, 100ms]

fn Sitting.movie(self) -> List<u8> { noise(16 * 1400 * @pieces) }

fn Sitting.options(self) -> Text {
  "--slot {slots[@slot]} --segment-bytes {1400 * @pieces} --channels 3"
}

// The viewer has its plan within the first 50 ms.
fn Sitting.time(self) -> Duration { 50ms + slots[@slot] * @percent / 10 }

type ShortBy = Int where 1 <= it < 30_000

test "a hold-up of under 30 seconds only delays the movie, whenever it begins" (
  sitting: Sitting,
  short_by_ms: ShortBy,
) {
  expect_to_outlast(sitting.movie(), sitting.options(), sitting.time(), 30s - 1ms * short_by_ms)
}

test "whenever the server dies, the viewer says so within a minute, and skips nothing" (
  sitting: Sitting,
) {
  expect_to_report_death(sitting.movie(), sitting.options(), sitting.time())
}

fn run_watch(arguments: Str = "") -> CommandResult {
  run_command("--server 127.0.0.1:8090 {arguments}", program: "watch")
}

const first_listing = """
  a: 3 channels, a wait of up to 18s
  b: 3 channels, a wait of up to 18s
  c: 2 channels, a wait of up to 34s

  """

test "a movie that's withdrawn can't be watched, and the others still can" {
  with_abc(address: anywhere, () => {
    for _ in 0..2 { expect run_watch("--withdraw b") == CommandResult {} }
    wait(3s)
    expect run_watch().stdout
      == "a: 4 channels, a wait of up to 10s\nc: 4 channels, a wait of up to 10s\n"

    refused = run_watch("b")
    expect refused.exit_code == 1 and refused.stderr.contains("there's no such movie")
    viewer = start_watching("c")
    expect viewer.wait_for_exit(2m) == 0 and viewer.stdout_bytes() == abc[2].contents
  })
}

test "a viewer sees the rest of a movie that's withdrawn" {
  with_abc(address: anywhere, () => {
    viewer = start_watching("b")
    wait(each(100ms, 30s))
    for title in ["a", "b", "c"] { expect run_watch("--withdraw {title}") == CommandResult {} }
    expect viewer.wait_for_exit(2m) == 0 and viewer.stdout_bytes() == abc[1].contents
  })
}

test "a withdrawal that's refused says why, and one without exactly one title isn't sent" {
  with_abc(address: anywhere, () => {
    for title in ["b", "zz"] {
      refused =
        host("cabin").run_command("--server server:8090 --withdraw {title}", program: "watch")
      expect refused.exit_code == 1
        and refused.stderr.contains("only the distribution box may withdraw a movie")
    }

    unknown = run_watch("--withdraw zz")
    expect unknown.exit_code == 1 and unknown.stderr.contains("there's no such movie")
    for arguments in ["--withdraw", "b --withdraw", "--withdraw b c"] {
      expect run_watch(arguments).exit_code == 2
    }

    expect run_watch().stdout == first_listing
  })
}

test "a second --withdraw is refused, and nothing is withdrawn" {
  with_abc(address: anywhere, () => {
    for arguments in [
      "--withdraw a --withdraw b",
      "--withdraw=a --withdraw=b",
      "--withdraw a --withdraw a",
    ] {
      refused = run_watch(arguments)
      expect refused.exit_code == 2 and refused.stderr.contains("--withdraw only once")
    }

    expect run_watch().stdout == first_listing
    expect run_watch("--withdraw b") == CommandResult {}
    expect listed_titles() == ["a", "c"]
  })
}

fn listed_titles() -> List<Text> { run_watch().stdout.lines().map(one => "{one.cut(':').0}") }

type Title = a | b | c | unknown
type Spelling = apart | joined | bare
type Naming = List<(Spelling, Title)> where it.size <= 3

test "however movies are named to withdraw, either they all are and it exits with 0, or none is" (
  first: Title,
  others: Naming,
  is_first_last: Bool,
) {
  var words = others.map(((spelling, title)) => match spelling {
    :apart => "--withdraw {title.name}"
    :joined => "--withdraw={title.name}"
    :bare => "{title.name}"
  })

  words.insert(if is_first_last { words.size } else { 0 }, "--withdraw {first.name}")
  named = others.map(other => other.1.name) + [first.name]
  with_abc(address: anywhere, () => {
    has_succeeded = run_watch(words.join(" ")).exit_code == 0
    left = listed_titles()
    for title in ["a", "b", "c"] {
      expect left.has(title) == not (has_succeeded and named.has(title))
    }
  })
}

test "with no movies left, nothing is listed until the server restarts" {
  with_abc(address: anywhere, () => {
    for title in ["a", "b", "c"] { expect run_watch("--withdraw {title}") == CommandResult {} }
    expect run_watch() == CommandResult {}
    start([])
    expect run_watch().stdout == first_listing
  })
}

// Passes a viewer's requests on, and withdraws those movies just before it asks for that place.
fn relay_listing(near: net.Socket, place: u16, unwanted: [Str]) {
  var box = dial()
  loop {
    var bytes = List<u8>()
    :ok(_, viewer) = Udp.receive(near, edit bytes, wire.max_datagram_size) else return
    request = wire.decode_request(bytes) else panic("not a request")
    if request.question == :listing(place) {
      for title in unwanted { expect box.ask(:withdraw(title)) == :withdrawn }
    }

    _ = Udp.reply(
      near,
      viewer,
      wire.Reply { id: request.id, answer: box.answer_to(request.question) }.encode(),
    )
  }
}

test "a withdrawal in the middle of a listing hides none of the other movies" {
  (unwanted, left) = each(("a", "b c"), ("b", "a c"), ("c", "a b"), ("a b", "c"), ("a b c", ""))
  place = each(u16(1), 2)
  with_abc(address: anywhere, () => {
    near = net.listen_udp("127.0.0.1", 8091)
    listed = tasks.cancel_when(
      () => run_command("--server 127.0.0.1:8091", program: "watch"),
      () => relay_listing(near, place, unwanted.words().list()),
    )
    expect listed.exit_code == 0
      and listed.stdout.lines().map(one => one.cut(':').0).join(" ") == left
  })
}

const short = film("a", 8000)
const short_options = "--slot 100ms --segment-bytes 1000"
const short_listing = "a: 4 channels, a wait of up to 390ms\n"

fn expect_whole(movie: Film) {
  viewer = start_watching(movie.title)
  expect viewer.wait_for_exit(1m) == 0 and viewer.stdout_bytes() == movie.contents
}

fn expect_refusal(title: Str, reason: Str) {
  refused = run_watch(title)
  expect refused.exit_code == 1 and refused.stdout == "" and refused.stderr.contains(reason)
}

test "a movie whose file is deleted or renamed is still on offer, by the title that it had" {
  other = film("b", 8000, seed: 1)
  with_server([short, other], short_options, () => {
    since = scenarios.checkpoint()
    io.remove("movies/a")
    io.rename("movies/b", "movies/c")
    expect run_watch()
      == CommandResult { stdout: "{short_listing}b: 4 channels, a wait of up to 390ms\n" }

    for movie in [short, other] { expect_whole(movie) }
    expect_refusal("c", "there's no such movie")

    // The machine's log has a line from each of the three viewers, and none from the server.
    expect since.log_lines() is [first, second, "error: there's no such movie"]
      and first.starts_with("starts in")
      and second.starts_with("starts in")
  })
}

test "a link to nothing is left out, and one that leads out of the folder stops the start" {
  with_server([short], short_options, () => {
    file_details.make_symlink("nothing", "movies/broken")
    start([])
    expect run_watch() == CommandResult { stdout: short_listing }

    kill()
    scenarios.write_file("outside", short.contents)
    file_details.make_symlink("../outside", "movies/linked")
    ended = run_command("--listen 127.0.0.1:8090 --movies movies {short_options}")
    expect ended.exit_code == 1 and not ended.stdout.contains("listening")
  })
}

test "a viewer that isn't at the box's address can list the movies, and can't watch one" {
  with_server([short], "{short_options} --box {box_address}", () => {
    expect run_watch() == CommandResult { stdout: short_listing }
    expect_refusal("a", "only the distribution box may subscribe")
  })
}

test "a viewer is refused while four others are subscribed, until one of them leaves" {
  with_server([short], short_options, () => {
    var others = List.filled_by(4, _ => dial())
    for edit other in others { expect other.ask(:subscribe) is :subscribed(_) }
    expect_refusal("a", "there are too many subscriptions")

    expect others[0].ask(:unsubscribe) == :unsubscribed
    expect_whole(short)
  })
}

test "with no server, a withdrawal gives up after five seconds" {
  with_server([short], short_options, () => {
    kill()
    began = Clock.monotonic()
    ended = run_watch("--withdraw a")
    expect ended.exit_code == 1 and ended.stderr.contains("the server doesn't answer")
    expect 5s <= Clock.monotonic() - began < 5500ms
  })
}
