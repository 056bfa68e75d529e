// Runs the built server and viewer on real sockets, for the scripts in test/ and slow/.
import exec
import io
import net

const block_size = 1_000_000

// `server` and `viewer` are the programs' paths, and `port` is where the server listens.
pub data Programs { server: Text, viewer: Text, port: net.Port }

// Returns the programs as README.md has them built.
pub fn in_tmp(port: net.Port) -> Programs {
  Programs { server: "tmp/main", viewer: "tmp/watch", port }
}

// Calls `f` once the server is listening, and then stops the server.
pub fn Programs.with_server<E>(self, options: Str, f: fn() fails E) {
  words = "--listen 127.0.0.1:{@port} {options}".words().map(word => "{word}")
  command = exec.any_program(@server, words)
  :started(server) = exec.start(command, exec.Start { output: :pipe, error: :inherit })
    else panic("the server didn't start")
  if Exec.stream(server, :output)?.next() is none { panic("the server didn't start") }

  f()
  if exec.stop(server, :term, 10s) is not :exited(0) { panic("the server didn't stop cleanly") }
}

// Panics unless the viewer exits with 0, and what it wrote is the same as the movie's file. A movie
// may be too large for memory, so it's written to a hidden file, which no server will offer.
pub fn Programs.check_watching(self, folder: Path, title: Str, timeout: Duration = 1m) {
  seen: Path = "{folder}/.seen-{@port}"
  ended = exec.run(
    exec.any_program(@viewer, ["--server", "127.0.0.1:{@port}", title]),
    exec.Start { output: :file(seen, :truncate), error: :inherit },
    timeout,
  )
  if ended.code() != 0 or not are_the_same(seen, "{folder}/{title}") {
    panic("the viewer didn't get {title} from port {@port}")
  }

  io.remove(seen)
}

fn are_the_same(one: Path, other: Path) -> Bool {
  (left, right) = (io.open(one), io.open(other))
  size = left.size()
  for at in 0..size by block_size {
    count = min(block_size, size - at)
    if left.read_exact(at, count) != right.read_exact(at, count) { return false }
  }

  right.size() == size
}
