// Watches a full-length movie at ten times its speed, with and without repair, and writes it to a
// file. Each viewer joins so late that hundreds of segments are ready at once whenever a leg ends.
// It needs 11 GB in tmp/ for a while. README.md says how to run it.
import io
import net
import tasks
import /testing/built
import /testing/noise { noise }

const movie_path = "tmp/feature/static"
const movie_size = 3_600_000_000
const block_size = 1_000_000

fn main() {
  io.make_folders("tmp/feature")
  io.save_with(movie_path, durable: false, add => {
    for block in 0..movie_size / block_size { add(noise(block_size, seed: u32(block))) }
  })

  _ = tasks.all(() => join_late(port: 9412, repair: 0), () => join_late(port: 9413, repair: 16))
  io.remove(movie_path)
  Console.print("both viewers saw the whole movie")
}

fn join_late(port: net.Port, repair: Int) {
  programs = built.in_tmp(port)
  programs.with_server("--movies tmp/feature --slot 100ms --repair {repair}", () => {
    // The plan then starts in slot 960.
    if tasks.sleep(95s) is :woke {
      programs.check_watching("tmp/feature", "static", timeout: 15m)
    }
  })
}
