// Watches a movie for over four leases, while cabins ask for plans far faster than the server can
// answer. It has the most movies, since that makes each answer slowest. README.md says how to run
// it.
import io
import tasks
import /share/wire { Request }
import /testing/built
import /testing/noise { noise }

const port = 9411

// With slots of a second, it plays for 70 s, after a wait of about as long.
const movie_size = 700

fn main() {
  io.make_folders("tmp/flood")
  movie = noise(movie_size)
  for number in 0..1000 {
    io.save("tmp/flood/{number.zero_pad(4)}", movie, durable: false)
  }

  programs = built.in_tmp(port)
  programs.with_server("--movies tmp/flood --channels 1024 --segment-bytes 10", () => {
    tasks.cancel_when(() => programs.check_watching("tmp/flood", "0000", timeout: 3m), flood)
  })

  Console.print("the viewer saw the whole movie")
}

// It begins once the viewer has its plan.
fn flood() {
  if tasks.sleep(2s) is not :woke { return }
  :ok(socket) = Udp.connect("127.0.0.1", port) else panic("no socket")
  _ = Udp.write(socket, Request { id: 0, token: 0, question: :listing(0) }.encode())
  var reply = List<u8>()
  _ = Udp.receive(socket, edit reply, wire.max_datagram_size)
  some(:token(token)) = wire.decode_reply(reply)?.answer else panic("no token")

  request = Request { id: 1, token, question: :plan(2, "0999") }.encode()
  burst = List.filled(64, request).join([])
  sizes = List.filled(64, Int(request.size))
  while tasks.yield_now() { _ = Udp.write_all(socket, burst, sizes) }
}
