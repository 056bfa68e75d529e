// Runs the built server and viewer on real sockets, at the largest sizes that the options allow.
// Tests of behavior, races and failures go in src/main.tests.
//
// It starts in an empty folder, with the server's path in PROGRAM, the viewer's folder in BIN and a
// free port in PORT.
import exec
import io
import net
import random
import settings
import tasks
import /src/watch/line

fn main() {
  every_cabin_asks_during_a_movie()
  for repair in [0, 64] {
    the_most_channels_and_movies(repair)
    the_largest_segment(repair)
  }

  every_default_channel_with_spares()
  the_most_movies_are_withdrawn()
}

fn every_cabin_asks_during_a_movie() {
  io.make_folders("crowd")
  title = "Das Boot (100% ungekürzt).ts"
  movie = film(200_001)
  io.save("crowd/{title}", movie, durable: false)
  io.save("crowd/jaws", film(99_000), durable: false)
  with_server("--movies crowd --channels 7 --slot 100ms --segment-bytes 4000 --max-wait 2s", () => {
    _ = tasks.all(() => check_watching(title, movie), ask_from_every_cabin)
  })
}

fn ask_from_every_cabin() {
  tasks.each_index(16, deck => {
    var line = line.connect("127.0.0.1", port())
    for room in 0..4096 {
      :plan(ticket) = line.ask(:plan(u16(deck * 4096 + room), "jaws")) else panic("no plan")
      if ticket.wait_ms > 2000 { panic("the wait is over the limit") }
    }
  })
}

fn the_most_channels_and_movies(repair: Int) {
  io.make_folders("many")
  movie = film(30)
  for number in 0..1024 { io.save("many/{number.zero_pad(4)}", movie, durable: false) }
  with_server(
    "--movies many --channels 1024 --slot 250ms --segment-bytes 10 --repair {repair}",
    () => { check_watching("1023", movie) },
  )
}

fn the_largest_segment(repair: Int) {
  io.make_folders("large")
  movie = film(16 << 20)
  io.save("large/still", movie, durable: false)
  with_server("--movies large --slot 3s --segment-bytes {movie.size} --repair {repair}", () => {
    check_watching("still", movie)
  })
}

// Eight movies of eight segments keep four channels busy each.
fn every_default_channel_with_spares() {
  io.make_folders("full")
  movie = film(4_000_000)
  for number in 0..8 { io.save("full/{number}", movie, durable: false) }
  with_server("--movies full --repair 16", () => check_watching("7", movie))
}

// They're withdrawn while the last movie plays.
fn the_most_movies_are_withdrawn() {
  io.make_folders("ending")
  movie = film(200)
  for number in 0..1024 {
    io.save("ending/{number.zero_pad(4)}", movie, durable: false)
  }

  with_server("--movies ending --channels 1024 --slot 100ms --segment-bytes 10", () => {
    _ = tasks.all(() => check_watching("1023", movie), () => withdraw_all_but_the_last())
    var line = line.connect("127.0.0.1", port())
    :listing(last) = line.ask(:listing(0)) else panic("no listing")
    if last.title != "1023" or last.movie_count != 1 or last.channels != 6 {
      panic("the last movie isn't listed as it should be")
    }
  })
}

fn withdraw_all_but_the_last() {
  tasks.each_index(33, caller => {
    var line = line.connect("127.0.0.1", port())
    for step in 0..31 {
      :withdrawn = line.ask(:withdraw((caller * 31 + step).zero_pad(4))) else panic("not withdrawn")
    }
  })
}

fn film(size: Size) -> List<u8> {
  var rng = random.new(u64(size))
  List.filled_by(size, _ => u8(rng.below(256)))
}

fn port() -> net.Port { settings.port("PORT") else panic("PORT isn't set") }

fn with_server<E>(options: Str, f: fn() fails E) {
  program = Env.get("PROGRAM") else panic("PROGRAM isn't set")
  words = "--listen 127.0.0.1:{port()} {options}".words().map(word => "{word}")
  :started(server) = exec.start(exec.any_program(program, words), exec.Start {
    output: :pipe,
    error: :inherit,
  }) else panic("the server didn't start")

  if Exec.stream(server, :output)?.next() is none { panic("the server didn't start") }

  f()
  if exec.stop(server, :term, 10s) is not :exited(0) { panic("the server didn't stop cleanly") }
}

fn check_watching(title: Str, movie: [u8]) {
  folder = Env.get("BIN") else panic("BIN isn't set")
  command = exec.any_program("{folder}/watch", ["--server", "127.0.0.1:{port()}", title])
  ended = exec.run(command, exec.Start { error: :inherit }, timeout: 1m)
  if ended.output_if_ok() != movie { panic("the viewer didn't get {title}") }
}
