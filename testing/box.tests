// A distribution box that records the stream by the clock. It has a socket of its own, since a
// scene's steps are too coarse to time a piece.
import tasks
import /share/wire { Header, Piece, Spare }
import /src/watch/line { Line }
import ./scene { dial }

pub type Part = piece(offset: u32) | spare(number: u32)

// A piece or a spare, and when it came.
pub data Heard {
  at: MonotonicTime,
  header: Header,
  part: Part,
  bytes: List<u8>,
  datagram_size: Size,
}

pub fn Heard.is_piece(self) -> Bool { @part is :piece(_) }

pub fn Heard.is_spare(self) -> Bool { @part is :spare(_) }

// Runs the scene while the box listens, for that long, and returns what the box heard.
pub fn with_box<T: Owned>(duration: Duration, scenario: concurrent fn() -> T) -> (List<Heard>, T) {
  var box = dial()
  expect box.ask(:subscribe) is :subscribed(_)
  tasks.all(() => listen(edit box, Clock.monotonic() + duration), () => scenario())
}

// Returns what the box hears in that many slots of 1 s, counting from its first datagram.
pub fn record(slots: Int) -> List<Heard> {
  (heard, subscribed_at) = with_box(1s * (slots + 1), () => Clock.monotonic())
  expect heard[0].at <= subscribed_at + 1s
  heard.filter(one => one.at - heard[0].at < 1s * slots - 1ms)
}

// It renews the subscription every ten seconds.
fn listen(edit box: Line, end: MonotonicTime) -> List<Heard> {
  var heard = List<Heard>(), unanswered_count = 0
  while Clock.monotonic() < end {
    renews_at = min(Clock.monotonic() + 10s, end)
    while box.receive(renews_at) is some(datagram) {
      if wire.decode_reply(datagram) is some(reply) {
        expect unanswered_count > 0
        unanswered_count -= 1
        if reply.answer is :token(token) { box.use_token(token) }
      } else {
        heard.push(hear(datagram))
      }
    }

    box.send(:subscribe)
    unanswered_count += 1
  }

  heard
}

fn hear(datagram: [u8]) -> Heard {
  (at, datagram_size) = (Clock.monotonic(), datagram.size)
  if wire.decode_piece(datagram) is some(Piece { header, offset, bytes }) {
    return Heard { at, header, part: :piece(offset), bytes, datagram_size }
  }

  Spare { header, number, bytes } = wire.decode_spare(datagram) else panic("an unknown datagram")
  Heard { at, header, part: :spare(number), bytes, datagram_size }
}

// Returns the pieces with which a channel went to another movie.
pub fn handovers(heard: [Heard]) -> List<Heard> {
  var latest = Map<u16, (Header, u32)>(), found = List<Heard>()
  for one in heard {
    :piece(offset) = one.part else continue
    header = one.header
    (before, offset_before) = latest.put(header.channel, (header, offset)) else continue
    if before.movie != header.movie { found.push(one) }

    // No channel carries two segments in one slot, or goes back to an earlier slot.
    is_same_segment = before.movie == header.movie and before.segment == header.segment
    expect before.slot < header.slot
      or (before.slot == header.slot and is_same_segment and offset_before < offset)
  }

  found
}
