// Watches a full-length movie at ten times its speed, with and without repair, and writes it to a
// file. Each viewer joins so late that hundreds of segments are ready at once whenever a leg ends.
// It needs 11 GB in tmp/ for a while. README.md says how to run it.
import exec
import io
import random
import tasks

const first_port = 9412
const movie_path = "tmp/feature/static"
const movie_size = 3_600_000_000
const block_size = 1_000_000

fn main() {
  io.make_folders("tmp/feature")
  var rng = random.new(1)
  io.save_with(movie_path, durable: false, add => {
    for _ in 0..movie_size / block_size { add(List.filled_by(block_size, _ => u8(rng.below(256)))) }
  })

  tasks.each_index(2, run => check_watching(first_port + run, repair: 16 * run))
  io.remove(movie_path)
  Console.print("both viewers saw the whole movie")
}

fn command(program: Str, arguments: Str) -> exec.Command {
  exec.any_program(program, arguments.words().map(word => "{word}"))
}

fn check_watching(port: Int, repair: Int) {
  options = "--listen 127.0.0.1:{port} --movies tmp/feature --slot 100ms --repair {repair}"
  :started(server) = exec.start(command("tmp/main", options), exec.Start {
    output: :pipe,
    error: :inherit,
  }) else panic("the server didn't start")

  if Exec.stream(server, :output)?.next() is none { panic("the server didn't start") }

  // The plan then starts in slot 960.
  if tasks.sleep(95s) is not :woke { return }
  seen: Path = "tmp/seen-{port}"
  ended = exec.run(
    command("tmp/watch", "--server 127.0.0.1:{port} static"),
    exec.Start { output: :file(seen, :truncate), error: :inherit },
    timeout: 15m,
  )
  if exec.stop(server, :term, 10s) is not :exited(0) { panic("the server didn't stop cleanly") }
  if ended.code() != 0 or not is_the_movie(seen) {
    panic("the viewer didn't get the movie, with --repair {repair}")
  }

  io.remove(seen)
}

fn is_the_movie(path: Path) -> Bool {
  (seen, movie) = (io.open(path), io.open(movie_path))
  for at in 0..movie_size by block_size {
    if seen.read_exact(at, block_size) != movie.read_exact(at, block_size) { return false }
  }

  seen.size() == movie_size
}
