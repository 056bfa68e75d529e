// carousel --listen HOST:PORT --movies FOLDER
//
// A UDP server that repeats each movie's segments on a few channels, so that any number of cabins
// can start watching after a short wait.
import cli
import io
import net
import serving
import tasks
import ./desk
import ./library

data Options is cli.Cli {
  listen: net.Address,  // where the box and the cabins call
  movies: cli.File,     // the folder that holds the movies, one in each file
}

// The exit code is 2 for a bad option, and 1 for any other failure.
fn main() -> u8 {
  options = cli.read<Options>("carousel")
  movies = library.open(options.movies.path())

  _serving = serving.begin()
  socket = net.listen_udp(options.listen.host, options.listen.port)
  Console.line("listening on {options.listen}")
  was_told_to_stop = tasks.cancel_when(
    () => {
      desk.serve(socket, movies)
      tasks.is_canceled()
    },
    () => { _ = Signal.wait_for_term() },
  )
  if was_told_to_stop { 0 } else { io.report(1, "carousel: the socket failed") }
}
