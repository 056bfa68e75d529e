// carousel --listen HOST:PORT --movies FOLDER
//
// A UDP server that repeats each movie's segments on a few channels, so that any number of cabins
// can start watching after a short wait.
import addr
import cli
import io
import net
import serving
import shared_state
import tasks
import /share/repair { Strength }
import ./cut { SegmentSize }
import ./desk
import ./lease_clock
import ./library { Movie }
import ./pace { SlotLength }
import ./station { ChannelCount, MaxWait, Settings, Shared, Station }
import ./transmitter

// Two slots are in memory at a time.
const max_slot_bytes = 1 << 30

const loopback: addr.Addr = :v4(0x7f00_0001)

// Repeats the movies in a folder on a fixed number of channels.
data Options is cli.Cli {
  listen: net.Address,  // where the box and the cabins call
  movies: cli.File,  // the folder that holds the movies, one in each file
  box: addr.Addr = loopback,  // the distribution box's IP address, which alone may subscribe
  channels: ChannelCount = 32,  // how many channels there are for all the movies
  slot: SlotLength = 1s,  // how long one segment plays, from 10ms to 1m
  segment_bytes: SegmentSize = 500_000,  // how many bytes of a movie play in one slot
  max_wait: MaxWait = 10m,  // the longest that any cabin may have to wait
  repair: Strength = 0,  // how many datagrams in a row a cabin can lose, from 0 to 64
} where channels * segment_bytes <= max_slot_bytes, "--channels times --segment-bytes is over 1 GiB"

// The exit code is 2 for a bad option, and 1 for any other failure.
fn main() -> u8 {
  options = cli.read<Options>("carousel")
  movies = library.open(options.movies.path(), options.segment_bytes)
  settings = Settings {
    run: u32(Random.below(1 << 32)),
    box: options.box,
    channel_count: options.channels,
    slot_length: options.slot,
    max_wait: options.max_wait,
    repair: options.repair,
  }

  state = station.new(movies, settings, Clock.monotonic())
  with Shared = shared_state.new(state, Station.visit_tables) {
    _serving = serving.begin()
    socket = net.listen_udp(options.listen.host, options.listen.port)
    Console.line("listening on {options.listen}")
    was_told_to_stop =
      tasks.cancel_when(() => serve(socket, movies, settings), () => { _ = Signal.wait_for_term() })
    if was_told_to_stop { 0 } else { io.report(1, "carousel: the socket failed") }
  }
}

// Returns true if it was canceled, and false if the socket failed.
fn serve(socket: net.Socket, movies: [Movie], settings: Settings) -> Bool {
  // Starting the station afresh would forget its plans.
  claim station.new never called

  // Most calls on files block the core, so a slow disk would hold up the pieces. This one doesn't.
  claim never uses files except [io.File.read_at]

  // There's no way around the claims on who may subscribe or withdraw a movie, and on who is sent
  // the channels.
  claim never uses Station.subscribe except [desk.Desk.answer]
  claim never uses Station.unsubscribe except [desk.Desk.answer]
  claim never uses Station.withdraw except [desk.Desk.answer]
  claim never uses Udp.reply except [desk.Desk.handle, transmitter.send_slot]
  claim never uses Udp.reply_all except [transmitter.send_slot]

  tasks.cancel_when(
    () => desk.serve(socket, movies, settings),
    () => tasks.cancel_when(
      () => transmitter.run(socket, movies, settings),
      keep_lease_clock_going,
    ),
  )
  tasks.is_canceled()
}

// The leases' clock takes a server that doesn't check in to be held up. So without this task it
// would stop, and no subscription would ever lapse.
fn keep_lease_clock_going() {
  while tasks.sleep(lease_clock.check_in_interval) is :woke {
    shared_state.change(Shared, (state, _) => state.check_in(Clock.monotonic()))
  }
}
