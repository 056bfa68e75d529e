// A client's line to the server, which looks after its token and repeats lost requests.
import error
import net
import sockets { Datagrams }
import tasks
import /share/wire { Answer, Question, Refusal, Request }

const max_attempts = 5
const reply_timeout = 1s

// Linux's usual buffer holds only a few milliseconds of the channels, so a busy machine loses
// pieces.
const receive_buffer_bytes = 4 << 20

// This is more full pieces than the socket's buffer holds.
const max_backlog = 1 << 14

// Once `Udp.receive_now` has been given this limit, Linux keeps each of the server's bursts in one
// block. The socket's buffer then holds over half as much again.
const burst_bytes = 65_536

// `set_aside` is what came while it waited for the answer to its last request.
pub type Line {
  socket: net.Socket,
  token: u64 = 0,
  last_id: u32 = 0,
  set_aside: List<List<u8>> = [],
}

pub fn connect(host: Host, port: net.Port) -> Line {
  :ok(socket) = Udp.connect(host, port) else fail error.other("can't reach the server")
  if Datagrams.set_option(socket, :receive_buffer, :number(receive_buffer_bytes)) is not :done {
    Log.line("couldn't enlarge the socket's buffer, so pieces may be lost")
  }

  Line { socket }
}

// Fails if the server refuses.
pub fn Line.ask(edit self, question: Question) -> Answer {
  answer = @answer_to(question)
  if answer is :refused(refusal) { fail error.other("{explain(refusal, question)}") }
  answer
}

table explain(refusal: Refusal, question: Question) -> Str {
  :no_such_movie  | _            => "there's no such movie"
  :not_the_box    | :withdraw(_) => "only the distribution box may withdraw a movie"
  :not_the_box    | _            => "only the distribution box may subscribe"
  :too_many_boxes | _            => "there are too many subscriptions"
}

// The answer may be a refusal. Pieces that overtake it are kept for `take_backlog`.
pub fn Line.answer_to(edit self, question: Question) -> Answer {
  for _ in 0..max_attempts {
    @send(question)
    match @wait_for_answer() {
      none => {}
      some(:token(token)) => @token = token
      some(answer) => return answer
    }
  }

  fail error.other("the server doesn't answer")
}

fn Line.wait_for_answer(edit self) -> Answer? {
  @set_aside.clear()
  deadline = Clock.monotonic() + reply_timeout
  while @receive(deadline) is some(datagram) {
    if wire.decode_reply(datagram) is some(reply) and reply.id == @last_id { return reply.answer }
    @set_aside.push(datagram)
  }

  none
}

// Sends a request once, and doesn't wait for its reply.
pub fn Line.send(edit self, question: Question) {
  @last_id +%= 1
  _ = Udp.write(@socket, Request { id: @last_id, token: @token, question }.encode())
}

// Returns none if nothing arrives by the deadline.
pub fn Line.receive(self, deadline: MonotonicTime) -> List<u8>? {
  while Clock.monotonic() < deadline {
    var bytes = List<u8>()
    limit = deadline - Clock.monotonic()
    match tasks.limit_waits(limit, () => Udp.receive(@socket, edit bytes, wire.max_datagram_size)) {
      :ok(_, _) => return bytes
      :refused | :timed_out => {}
      :closed | :canceled | :malformed => return none
    }
  }

  none
}

// Returns all that has arrived already, without waiting for more.
pub fn Line.take_backlog(edit self) -> List<List<u8>> {
  var backlog = replace(edit @set_aside, [])
  for _ in 0..max_backlog {
    var bytes = List<u8>()
    match Udp.receive_now(@socket, edit bytes, burst_bytes) {
      :ok(size, _) => if size <= wire.max_datagram_size { backlog.push(bytes) }
      :refused => {}
      :empty | :closed => break
    }
  }

  backlog
}

pub fn Line.use_token(edit self, token: u64) { @token = token }
