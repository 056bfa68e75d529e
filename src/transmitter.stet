// Puts one slot after another on the air. While a slot is being sent, the next is read from disk.
import net
import shared_state
import tasks
import /share/repair { Strength }
import /share/wire { Header, Label, Piece, Spare }
import ./carousel { Airing, Lineup }
import ./library { Movie, Segment }
import ./station { Settings, Shared, Station }

// A segment that has been read and checked, with its spares and its place in the timetable.
data Cue { slot: Size, channel: Size, airing: Airing, segment: Segment, spares: List<List<u8>> }

// Returns once it's canceled.
pub fn run(socket: net.Socket, movies: [Movie], settings: Settings) {
  var on_air = List<Cue>(), logged = 0s
  while not tasks.is_canceled() {
    lineup = shared_state.change(Shared, (state, _) => state.begin_slot(Clock.monotonic()))
    put_off = shared_state.read(Shared, state => state.pace.put_off)
    if put_off > logged {
      Log.line("fell behind, and put the timetable off by {put_off - logged}")
    }

    logged = put_off

    (_, upcoming) = tasks.all(
      () => send_slot(socket, settings, on_air),
      () => read_slot(movies, lineup, settings.repair),
    )
    on_air = upcoming
  }
}

// A channel whose segment is damaged or can't be read stays silent for the slot.
fn read_slot(movies: [Movie], lineup: Lineup, strength: Strength) -> List<Cue> {
  // Each cue is what the lineup has for its channel, and no channel has two.
  claim every cue in result {
    cue.slot == lineup.slot and lineup.airings.get(cue.channel) == some(some(cue.airing))
  }

  claim every later, cue in result {
    every earlier in 0..later { result[earlier].channel < cue.channel }
  }

  // Each has the very segment that it names, as it was when the server started.
  claim every cue in result {
    movies.get(cue.airing.movie) is some(movie) and movie.has(cue.airing.segment, cue.segment)
  }

  // Its spares are as large as a plan's buffer allows for, and without repair it has none.
  claim every cue in result {
    cue.spares.sum(spare => spare.size) == repair.spare_bytes(cue.segment.bytes.size, strength)
      and cue.spares.is_empty() == (strength == 0)
  }

  // Nothing is left out, unless a read fails or the server is stopping.
  claim if Movie.read_segment never failed and not (let_others_run returned false) {
    result.size == lineup.airings.count(entry => entry is not none)
  }

  var cues = List<Cue>(), has_logged = false
  for channel, entry in lineup.airings {
    airing = entry else continue
    if not let_others_run() { break }
    segment = movies[airing.movie].read_segment(airing.segment) catch e {
      if tasks.is_canceled() { break }
      if not has_logged { Log.line("a channel is silent in slot {lineup.slot}: {e}") }
      has_logged = true
      continue
    }

    spares = repair.spares_for(segment.bytes, strength)
    cues.push(Cue { slot: lineup.slot, channel, airing, segment, spares })
  }

  cues
}

// Returns false if the server is stopping.
fn let_others_run() -> Bool { tasks.yield_now() }

// Returns when the next slot is due. Each round has the next piece or spare of every channel.
fn send_slot(socket: net.Socket, settings: Settings, cues: [Cue]) {
  claim before Udp.reply_all(_, to, _, _) {
    last Station.subscribers returned boxes and boxes.has(to)
  }

  rounds = cues.map(cue => cue.piece_count() + cue.spares.size).max() else 0
  var woke_at = Clock.monotonic()
  for round in 0..rounds {
    pause =
      shared_state.change(Shared, (state, _) => state.until_round(round, rounds, Clock.monotonic()))

    // Even a sleep of no time gives the other tasks a turn, which may be longer than a round. So
    // all the rounds that were due on waking are sent together, or the delays would add up.
    if shared_state.read(Shared, state => state.pace.due_at()) > woke_at {
      if tasks.sleep(pause) is not :woke { return }
      woke_at = Clock.monotonic()
    }

    boxes = shared_state.read(Shared, state => state.subscribers(Clock.monotonic()))
    if boxes.is_empty() { continue }

    datagrams = cues.filter_map(cue => cue.datagram(settings.run, round))
    bytes = datagrams.join([])
    sizes = datagrams.map(datagram => Int(datagram.size))

    // A piece that can't be sent is lost, as it might be on the network.
    for box in boxes { _ = Udp.reply_all(socket, box, bytes, sizes) }
  }

  rest = shared_state.change(Shared, (state, _) => state.until_next_slot(Clock.monotonic()))
  _ = tasks.sleep(rest)
}

fn Cue.piece_count(self) -> Size { repair.piece_count(@segment.bytes.size) }

// The pieces go first, and then the spares. Returns none once they have all gone.
fn Cue.datagram(self, run: u32, round: Size) -> List<u8>? {
  header = @header(run)
  if round < @piece_count() {
    offset = round * wire.max_piece_size
    bytes = @segment.bytes[offset..].first_items(wire.max_piece_size)
    return Piece { header, offset: u32(offset), bytes }.encode()
  }

  number = round - @piece_count()
  Spare { header, number: u32(number), bytes: try @spares.get(number) }.encode()
}

fn Cue.header(self, run: u32) -> Header {
  Header {
    run,
    slot: u64(@slot),
    channel: u16(@channel),
    movie: u16(@airing.movie),
    segment: u32(@airing.segment),
    label: Label { size: u32(@segment.bytes.size), checksum: @segment.checksum },
  }
}
