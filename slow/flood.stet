// Watches a movie for over four leases, while cabins ask for plans far faster than the server can
// answer. It has the most movies, since that makes each answer slowest. README.md says how to run
// it.
import exec
import io
import random
import tasks
import /share/wire { Request }

const port = 9411

// With slots of a second, it plays for 70 s, after a wait of about as long.
const movie_size = 700

fn main() {
  io.make_folders("tmp/flood")
  var rng = random.new(1)
  movie = List.filled_by(movie_size, _ => u8(rng.below(256)))
  for number in 0..1000 {
    io.save("tmp/flood/{number.zero_pad(4)}", movie, durable: false)
  }

  options = "--listen 127.0.0.1:{port} --movies tmp/flood --channels 1024 --segment-bytes 10"
  command = exec.any_program("tmp/main", options.words().map(word => "{word}"))
  :started(server) = exec.start(command, exec.Start { output: :pipe, error: :inherit })
    else panic("the server didn't start")
  if Exec.stream(server, :output)?.next() is none { panic("the server didn't start") }

  tasks.cancel_when(() => check_watching("0000", movie), flood)
  if exec.stop(server, :term, 10s) is not :exited(0) { panic("the server didn't stop cleanly") }
  Console.print("the viewer saw the whole movie")
}

fn check_watching(title: Str, movie: [u8]) {
  command = exec.any_program("tmp/watch", ["--server", "127.0.0.1:{port}", title])
  ended = exec.run(command, exec.Start { error: :inherit }, timeout: 3m)
  if ended.output_if_ok() != movie { panic("the viewer didn't get the movie") }
}

// It begins once the viewer has its plan.
fn flood() {
  if tasks.sleep(2s) is not :woke { return }
  :ok(socket) = Udp.connect("127.0.0.1", port) else panic("no socket")
  _ = Udp.write(socket, Request { id: 0, token: 0, question: :listing(0) }.encode())
  var reply = List<u8>()
  _ = Udp.receive(socket, edit reply, wire.max_datagram_size)
  some(:token(token)) = wire.decode_reply(reply)?.answer else panic("no token")

  request = Request { id: 1, token, question: :plan(2, "0999") }.encode()
  burst = List.filled(64, request).join([])
  sizes = List.filled(64, Int(request.size))
  while tasks.yield_now() { _ = Udp.write_all(socket, burst, sizes) }
}
