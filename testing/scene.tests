// Runs the real server on a simulated network, disk and clock. A scene can also start the real
// viewer, as the program "watch".
import tasks
import server/scenarios
import /share/wire { Answer }
import /src/main as server
import /src/watch/line { Line }
import /src/watch/main as viewer
import ./noise { noise }

// A file in the server's folder of movies.
pub data Film { title: Text, contents: List<u8> }

pub fn film(title: Str, size: Size, seed: u32 = 0) -> Film {
  Film { title, contents: noise(size, seed) }
}

// The server listens on port 8090 of `address`.
pub fn with_server(films: [Film], options: Str, address: Str = "127.0.0.1", scene: fn()) {
  with_program(server.main, films, options, address, scene)
}

// Runs `program` in place of the server.
pub fn with_program(
  program: concurrent fn() -> u8,
  films: [Film],
  options: Str,
  address: Str = "127.0.0.1",
  scene: fn(),
) {
  paths = films.map(one => "movies/{one.title}")
  scenarios.run(
    program,
    settings: "--listen {address}:8090 --movies movies {options}".words().list(),
    files: List.filled_by(films.size, at => (paths[at][..], films[at].contents[..])),
    other_programs: _ => viewer.main(),
    scene,
  )
}

pub const abc = [film("a", 64_000, seed: 1), film("b", 64_000, seed: 2), film("c", 64_000, seed: 3)]

// Each movie has 64 segments. At first, `a` and `b` have three channels each, and `c` has two.
pub fn with_abc(more_options: Str = "", address: Str = "127.0.0.1", scene: fn()) {
  with_server(abc, "--channels 8 --segment-bytes 1000 {more_options}", address, scene)
}

// It has five segments of ten pieces, and a sixth of two.
pub const poseidon = film("poseidon", 71_500)

pub fn with_poseidon(slot: Duration, scene: fn()) {
  with_server([poseidon], "--segment-bytes 14000 --channels 2 --slot {slot}", scene)
}

// They have 13, 16 and 27 segments of two pieces, so most plans outlive a division of the channels.
pub const bill = [film("abyss", 19_400), film("jaws", 24_000), film("titanic", 39_001)]

// One of the movies on the bill.
pub type Choice = Int where 0 <= it < 3

pub fn with_bill(scene: fn()) {
  with_server(bill, "--segment-bytes 1500 --channels 8 --slot 5s --max-wait 90s", scene)
}

// Calls the server from a new port on its own machine.
pub fn dial() -> Line { line.connect("127.0.0.1", 8090) }

// Returns the answers that come, until there's a second of silence.
pub fn answers_to(client: Line) -> List<Answer> {
  var answers = List<Answer>()
  while client.receive(Clock.monotonic() + 1s) is some(datagram) {
    if wire.decode_reply(datagram) is some(reply) { answers.push(reply.answer) }
  }

  answers
}

pub fn pass(time: Duration) { _ = tasks.sleep(time) }
