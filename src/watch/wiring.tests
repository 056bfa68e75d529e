// These tests run the real server and the real viewer, with faulty wiring between them.
import net
import tasks
import server/scenarios { HostProcess, main_host }
import /share/wire { Spare, Ticket }
import /testing/noise { noise }
import /testing/scene { Film, with_server }

with scenarios

// Names one of a segment's datagrams. Its place counts pieces and spares together, in the order
// sent.
data DatagramId { segment: Int, place: Int }

fn identify(datagram: [u8]) -> DatagramId? {
  if wire.decode_piece(datagram) is some(piece) {
    return DatagramId { segment: piece.header.segment, place: piece.offset / 1400 }
  }

  Spare { header, number, .. } = try wire.decode_spare(datagram)
  DatagramId { segment: header.segment, place: Int(header.label.size).ceil_div(1400) + number }
}

fn some_of(segment: Int, places: [Int]) -> List<DatagramId> {
  places.map(place => DatagramId { segment, place })
}

fn run_of(segment: Int, first: Int, count: Size) -> List<DatagramId> {
  List.filled_by(count, at => DatagramId { segment, place: first + at })
}

// - `lost`: the datagrams that are lost, whenever they're sent.
// - `spoils`: a segment whose spares have their contents changed.
// - `reverses`: each slot's datagrams are held until it's nearly over, and then come backward,
//   twice.
// - `lasts`: after this long, nothing gets through.
// - `plan_delay`: how much longer than the pieces the plan takes.
// - `late`: the delay of each datagram that's late, whenever it's sent.
data Wiring {
  lost: List<DatagramId> = [],
  drops_spares: Bool = false,
  drops_first_plan: Bool = false,
  spoils: Int? = none,
  reverses: Bool = false,
  lasts: Duration = 1h,
  plan_delay: Duration = 0s,
  late: Map<DatagramId, Duration> = Map(),
}

// Returns what gets through of a piece or a spare.
fn Wiring.pass(self, id: DatagramId, datagram: [u8]) -> List<u8>? {
  if @lost.has(id) { return none }
  spare = wire.decode_spare(datagram) else return datagram
  if @drops_spares { return none }
  if @spoils != id.segment { return datagram }
  Spare { ..spare, bytes: spare.bytes.map(byte => byte ^ 0x55) }.encode()
}

fn ticket_in(datagram: [u8]) -> Ticket? {
  if wire.decode_reply(datagram)?.answer is some(:plan(ticket)) { ticket } else { none }
}

// The datagrams that are on their way through the wiring. Those in `to_reverse` have no set time.
type Cable {
  wiring: Wiring,
  cut_at: MonotonicTime,
  delayed: List<Delayed> = [],
  to_reverse: List<List<u8>> = [],
  plan_count: Int = 0,
}

data Delayed { due: MonotonicTime, datagram: List<u8> }

fn Cable.put(edit self, datagram: [u8]) {
  if Clock.monotonic() > @cut_at { return }
  if identify(datagram) is some(id) {
    passed = @wiring.pass(id, datagram) else return
    if @wiring.reverses {
      @to_reverse.push(passed)
    } else {
      @delay(passed, @wiring.late.get(id) else 0s)
    }
  } else if ticket_in(datagram) is not none {
    @plan_count += 1
    if @wiring.drops_first_plan and @plan_count == 1 { return }
    @delay(datagram, @wiring.plan_delay)
  } else {
    @delay(datagram, 0s)
  }
}

fn Cable.delay(edit self, datagram: [u8], time: Duration) {
  @delayed.push(Delayed { due: Clock.monotonic() + time, datagram })
}

fn Cable.until_due(self) -> Duration {
  @delayed.map(one => one.due - Clock.monotonic()).min() else forever
}

fn Cable.take_due(edit self) -> List<List<u8>> {
  now = Clock.monotonic()
  due = @delayed.filter(one => one.due <= now).map(one => copy one.datagram)
  @delayed.retain(one => one.due > now)
  due
}

fn Cable.take_reversed(edit self) -> List<List<u8>> { replace(edit @to_reverse, []).reversed() }

// Notes how many bytes the viewer has written just before each segment has to play.
type Timekeeper { deadlines: List<MonotonicTime> = [], shown_in_time: List<Size> = [] }

const look_interval = 5ms

// It may look as much as `look_interval` after a deadline, so they're 10 ms early.
fn Timekeeper.start(edit self, ticket: Ticket) {
  @deadlines = List.filled_by(ticket.legs.sum(leg => Int(leg.segment_count)), segment => {
    Clock.monotonic() + Duration.from_ms(ticket.wait_ms + segment * ticket.slot_ms - 10)
  })
}

fn Timekeeper.look_at(edit self, viewer: HostProcess) {
  if @deadlines.get(@shown_in_time.size) is some(due) and Clock.monotonic() >= due {
    @shown_in_time.push(viewer.stdout_bytes().size)
  }
}

// How a run of the viewer went. `shown_in_time` is what the timekeeper noted, and `plan_count` is
// how many plans the server sent.
data Viewing {
  exit_code: Int?,
  shown: List<u8>,
  report: Text,
  shown_in_time: List<Size>,
  plan_count: Int,
}

fn receive(socket: net.Socket, limit: Duration) -> (List<u8>, net.Peer)? {
  var bytes = List<u8>()
  :ok(_, sender) =
    tasks.limit_waits(limit, () => Udp.receive(socket, edit bytes, 1452)) else return none
  (bytes, sender)
}

// The viewer calls `near`, and `far` is connected to the server.
type Relay { near: net.Socket, far: net.Socket, cabin: net.Peer }

fn Relay.carry_requests(self) {
  while receive(@near, forever) is some((request, _)) { _ = Udp.write(@far, request) }
}

// Returns once the viewer has ended.
fn Relay.carry_channels(self, edit cable: Cable, edit timekeeper: Timekeeper, viewer: HostProcess) {
  loop {
    for due in cable.take_due() { _ = Udp.reply(@near, @cabin, due) }
    timekeeper.look_at(viewer)

    if receive(@far, min(cable.until_due(), look_interval)) is some((datagram, _)) {
      if ticket_in(datagram) is some(ticket) { timekeeper.start(ticket) }
      cable.put(datagram)
    } else if viewer.exit_code() is none {
      @send_twice(cable.take_reversed())
    } else {
      return
    }
  }
}

// A simulated socket holds 256 datagrams, so this pauses to let the viewer read them.
fn Relay.send_twice(self, datagrams: [List<u8>]) {
  for burst in datagrams.chunks(100) {
    for datagram in burst {
      for _ in 0..2 { _ = Udp.reply(@near, @cabin, datagram) }
    }

    _ = tasks.sleep(1ms)
  }
}

fn watch_through(wiring: Wiring, movie: [u8], options: Str = "--repair 16") -> Viewing {
  var viewings = List<Viewing>()
  with_server([Film { title: "static", contents: movie }], options, () => {
    near = net.listen_udp("127.0.0.1", 8091)
    :ok(far) = Udp.connect("127.0.0.1", 8090) else panic("no socket")
    viewer = main_host().start_command("--server 127.0.0.1:8091 static", program: "watch")
    (request, cabin) = receive(near, 5s) else panic("the viewer didn't call")
    _ = Udp.write(far, request)

    relay = Relay { near, far, cabin }
    var cable = Cable { wiring, cut_at: Clock.monotonic() + wiring.lasts }
    var timekeeper = Timekeeper {}
    tasks.cancel_when(
      () => relay.carry_channels(edit cable, edit timekeeper, viewer),
      () => relay.carry_requests(),
    )
    viewings.push(Viewing {
      exit_code: viewer.exit_code(),
      shown: viewer.stdout_bytes(),
      report: viewer.stderr(),
      shown_in_time: timekeeper.shown_in_time,
      plan_count: cable.plan_count,
    })
  })

  viewings.remove(0)
}

// It has ten segments of 358 pieces.
fn feature() -> List<u8> { noise(5_000_000) }

fn without(movie: [u8], segment: Size) -> List<u8> {
  movie[..segment * 500_000] + movie[(segment + 1) * 500_000..]
}

fn Viewing.expect_repairs(self, count: Int) {
  expect @report.lines().filter(line => line.contains("repaired"))
    == if count == 0 { [] } else { ["segments repaired: {count}"] }
}

// Each segment was written before it had to play.
fn Viewing.expect_whole(self, movie: [u8], repaired: Int, segment_size: Size = 500_000) {
  expect @exit_code == 0 and @shown == movie
  for segment, size in @shown_in_time {
    expect size >= min((segment + 1) * segment_size, movie.size)
  }

  @expect_repairs(repaired)
}

fn Viewing.expect_to_lack(self, movie: [u8], segment: Size, repaired: Int) {
  expect @exit_code == 1 and @shown == without(movie, segment)
  expect @report.contains("segment {segment} was lost")
  @expect_repairs(repaired)
}

test "if no piece is lost, nothing is repaired, whether the spares come, are dropped or are wrong" {
  wiring = each(Wiring {}, Wiring { drops_spares: true }, Wiring { spoils: 2 })
  watch_through(wiring, feature()).expect_whole(feature(), repaired: 0)
}

test "two lost pieces are repaired, and so is a run of 16" {
  wiring = Wiring {
    lost: some_of(segment: 0, places: [0, 357]) + run_of(segment: 3, first: 100, count: 16),
  }

  watch_through(wiring, feature()).expect_whole(feature(), repaired: 2)
}

test "a segment that's beyond repair is left out, and the next is still repaired" {
  wiring = Wiring {
    lost: run_of(segment: 5, first: 0, count: 100) + [DatagramId { segment: 6, place: 77 }],
  }

  watch_through(wiring, feature()).expect_to_lack(feature(), segment: 5, repaired: 1)
}

test "a last segment of one byte is rebuilt from either of its spares" {
  wiring = Wiring { lost: some_of(segment: 1, places: [0, each(1, 2)]) }
  watch_through(wiring, noise(500_001)).expect_whole(noise(500_001), repaired: 1)
}

test "segments are repaired from datagrams that come backward, and twice" {
  wiring = Wiring {
    lost: List.filled_by(10, segment => DatagramId { segment, place: 0 }),
    reverses: true,
  }

  watch_through(wiring, feature()).expect_whole(feature(), repaired: 10)
}

test "a segment that's rebuilt from wrong spares isn't shown" {
  wiring = Wiring { lost: [DatagramId { segment: 2, place: 5 }], spoils: 2 }
  watch_through(wiring, feature()).expect_to_lack(feature(), segment: 2, repaired: 0)
}

test "without repair, one lost piece loses its segment" {
  viewing = watch_through(
    Wiring { lost: [DatagramId { segment: 4, place: 9 }] },
    feature(),
    each("--repair 0", ""),
  )
  viewing.expect_to_lack(feature(), segment: 4, repaired: 0)
}

test "a movie none of whose pieces come is shown in time, from its spares" {
  wiring = Wiring {
    lost: List
      .filled_by(4, segment => segment)
      .flat_map(segment => run_of(segment, first: 0, count: 3)),
  }

  slot = each("10ms", "200ms", "1s", "7s")
  viewing = watch_through(wiring, noise(16_000), "--repair 3 --segment-bytes 4000 --slot {slot}")
  viewing.expect_whole(noise(16_000), repaired: 4, segment_size: 4000)
}

test "a viewer that loses the server still says what it repaired" {
  wiring = Wiring { lost: [DatagramId { segment: 0, place: 0 }], lasts: 6s }
  viewing = watch_through(wiring, noise(40_000), "--repair 2 --segment-bytes 2000")
  expect viewing.exit_code == 1 and viewing.report.contains("the server has gone")
  viewing.expect_repairs(1)
}

type Loss = two(u8, u8) | run(u8)
type Losses = List<Loss> where 1 <= it.size <= 6
type SegmentSize = Int where 1 <= it <= 30_000
type Strength = Int where 1 <= it <= 64

test "whatever is lost within the limits, each segment is shown before it has to play" (
  losses: Losses,
  segment_size: SegmentSize,
  short_by: u16,
  strength: Strength,
) {
  movie = noise(losses.size * segment_size - short_by % segment_size)
  var lost = List<DatagramId>()
  for segment, loss in losses {
    pieces = min(segment_size, movie.size - segment * segment_size).ceil_div(1400)

    // Each begins at a piece, so that the segment needs repair.
    lost.append(match loss {
      :two(first, second) => some_of(segment, [first % pieces, second % (pieces + 2)])
      :run(first) => run_of(segment, first % pieces, min(strength, pieces))
    })
  }

  options = "--repair {strength} --segment-bytes {segment_size}"
  watch_through(Wiring { lost }, movie, options).expect_whole(movie, losses.size, segment_size)
}

// It has 64 segments of two pieces.
fn short() -> List<u8> { noise(179_200) }

// With slots this short, the simulated disk may put the timetable off, so times aren't checked.
fn expect_short_to_be_whole(wiring: Wiring, slot: Duration, repair: Int) {
  viewing = watch_through(wiring, short(), "--slot {slot} --segment-bytes 2800 --repair {repair}")
  expect not viewing.report.contains("lost")
  expect viewing.exit_code == 0 and viewing.shown == short()
}

test "a viewer whose plan is lost asks once more, and sees the whole movie" {
  viewing =
    watch_through(Wiring { drops_first_plan: true }, short(), "--slot 100ms --segment-bytes 2800")
  expect viewing.plan_count == 2
  expect viewing.exit_code == 0 and viewing.shown == short()
}

const slots_and_delays = [(10ms, 30ms), (10ms, 90ms), (20ms, 50ms), (40ms, 90ms)]

test "pieces that overtake the plan aren't lost" {
  (slot, plan_delay) = each(slots_and_delays)
  expect_short_to_be_whole(Wiring { plan_delay }, slot, repair: each(0, 16))
}

test "a piece that's a little late is waited for" {
  (slot, delay) = each(slots_and_delays)
  late = Map.of_pairs([(DatagramId { segment: 0, place: 1 }, delay)])
  expect_short_to_be_whole(Wiring { late }, slot, repair: 0)
}

test "a segment whose pieces and spares are all a little late is waited for" {
  (slot, delay) = each(slots_and_delays)
  wiring = Wiring { late: Map.of(run_of(segment: 0, first: 0, count: 4), id => (id, delay)) }
  expect_short_to_be_whole(wiring, slot, repair: 16)
}

test "with short slots, a segment whose piece never comes is still left out and reported" {
  viewing = watch_through(
    Wiring { lost: [DatagramId { segment: 5, place: 1 }] },
    short(),
    "--slot 10ms --segment-bytes 2800",
  )
  expect viewing.exit_code == 1 and viewing.report.contains("segment 5 was lost")
  expect viewing.shown == short()[..5 * 2800] + short()[6 * 2800..]
}

type SlotMs = Int where 10 <= it <= 250
type DelayMs = Int where 0 <= it <= 100

test "a plan that's up to 100 ms late brings the whole movie, whatever the slot's length" (
  slot_ms: SlotMs,
  delay_ms: DelayMs,
  has_spares: Bool,
) {
  wiring = Wiring { plan_delay: 1ms * delay_ms }
  expect_short_to_be_whole(wiring, 1ms * slot_ms, repair: if has_spares { 16 } else { 0 })
}

type Delays = List<DelayMs> where 1 <= it.size <= 9

test "the movie is whole if no piece or plan is over 100 ms late, whatever the slot's length" (
  slot_ms: SlotMs,
  plan_delay_ms: DelayMs,
  delays_ms: Delays,
  has_spares: Bool,
) {
  // The delays are dealt out in turn to each segment's two pieces and two spares.
  var late = Map<DatagramId, Duration>()
  for at in 0..64 * 4 {
    late[DatagramId { segment: at / 4, place: at % 4 }] = 1ms * delays_ms[at % delays_ms.size]
  }

  wiring = Wiring { plan_delay: 1ms * plan_delay_ms, late }
  expect_short_to_be_whole(wiring, 1ms * slot_ms, repair: if has_spares { 16 } else { 0 })
}
