// Runs the built server and viewer on real sockets, at the largest sizes that the options allow.
// Tests of behavior, races and failures go in src/main.tests.
//
// It starts in an empty folder, with the server's path in PROGRAM, the viewer's folder in BIN and a
// free port in PORT.
import io
import net
import settings
import tasks
import /src/watch/line
import /testing/built { Programs }
import /testing/noise { noise }

fn main() {
  server = Env.get("PROGRAM") else panic("PROGRAM isn't set")
  folder = Env.get("BIN") else panic("BIN isn't set")
  port = settings.port("PORT") else panic("PORT isn't set")
  programs = Programs { server: "{server}", viewer: "{folder}/watch", port }

  every_cabin_asks_during_a_movie(programs)
  for repair in [0, 64] {
    the_most_channels_and_movies(programs, repair)
    the_largest_segment(programs, repair)
  }

  every_default_channel_with_spares(programs)
  the_most_movies_are_withdrawn(programs)
}

fn every_cabin_asks_during_a_movie(programs: Programs) {
  io.make_folders("crowd")
  title = "Das Boot (100% ungekürzt).ts"
  io.save("crowd/{title}", noise(200_001), durable: false)
  io.save("crowd/jaws", noise(99_000), durable: false)
  options = "--movies crowd --channels 7 --slot 100ms --segment-bytes 4000 --max-wait 2s"
  programs.with_server(options, () => {
    _ = tasks.all(
      () => programs.check_watching("crowd", title),
      () => ask_from_every_cabin(programs.port),
    )
  })
}

fn ask_from_every_cabin(port: net.Port) {
  tasks.each_index(16, deck => {
    var line = line.connect("127.0.0.1", port)
    for room in 0..4096 {
      :plan(ticket) = line.ask(:plan(u16(deck * 4096 + room), "jaws")) else panic("no plan")
      if ticket.wait_ms > 2000 { panic("the wait is over the limit") }
    }
  })
}

fn the_most_channels_and_movies(programs: Programs, repair: Int) {
  io.make_folders("many")
  movie = noise(30)
  for number in 0..1024 { io.save("many/{number.zero_pad(4)}", movie, durable: false) }
  options = "--movies many --channels 1024 --slot 250ms --segment-bytes 10 --repair {repair}"
  programs.with_server(options, () => programs.check_watching("many", "1023"))
}

fn the_largest_segment(programs: Programs, repair: Int) {
  io.make_folders("large")
  movie = noise(16 << 20)
  io.save("large/still", movie, durable: false)
  options = "--movies large --slot 3s --segment-bytes {movie.size} --repair {repair}"
  programs.with_server(options, () => programs.check_watching("large", "still"))
}

// Eight movies of eight segments keep four channels busy each.
fn every_default_channel_with_spares(programs: Programs) {
  io.make_folders("full")
  movie = noise(4_000_000)
  for number in 0..8 { io.save("full/{number}", movie, durable: false) }
  programs.with_server("--movies full --repair 16", () => programs.check_watching("full", "7"))
}

// They're withdrawn while the last movie plays.
fn the_most_movies_are_withdrawn(programs: Programs) {
  io.make_folders("ending")
  movie = noise(200)
  for number in 0..1024 {
    io.save("ending/{number.zero_pad(4)}", movie, durable: false)
  }

  programs.with_server("--movies ending --channels 1024 --slot 100ms --segment-bytes 10", () => {
    _ = tasks.all(
      () => programs.check_watching("ending", "1023"),
      () => withdraw_all_but_the_last(programs.port),
    )
    var line = line.connect("127.0.0.1", programs.port)
    :listing(last) = line.ask(:listing(0)) else panic("no listing")
    if last.title != "1023" or last.movie_count != 1 or last.channels != 6 {
      panic("the last movie isn't listed as it should be")
    }
  })
}

fn withdraw_all_but_the_last(port: net.Port) {
  tasks.each_index(33, caller => {
    var line = line.connect("127.0.0.1", port)
    for step in 0..31 {
      :withdrawn = line.ask(:withdraw((caller * 31 + step).zero_pad(4))) else panic("not withdrawn")
    }
  })
}
