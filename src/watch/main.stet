// watch --server HOST:PORT [--cabin NUMBER] [TITLE]
// watch --server HOST:PORT --withdraw TITLE
//
// A distribution box and one cabin in a single program, for trying out the server.
import cli
import error
import io
import queue { Queue }
import settings
import tasks
import /share/wire { Lease, Listing, Ticket }
import ./line { Line }
import ./receiver

// Writes a movie to standard output as it arrives. With no title, it lists the movies.
data Options {
  server: settings.Peer,  // where the carousel listens
  cabin: u16 = 1,         // this cabin's number
  withdraw: Text?,        // take this movie off offer, until the server restarts
  title: Text?,           // the movie to watch
} where withdraw is none or title is none, "give either --withdraw or a movie to watch"

Options is cli.Cli { withdraw as "--withdraw TITLE", title as "TITLE" }

fn main() {
  options = cli.read<Options>("watch")
  var line = line.connect(options.server.host, options.server.port)
  if options.withdraw is some(unwanted) { return withdraw(edit line, unwanted) }
  title = options.title else return list_movies(edit line)

  :subscribed(lease) = line.ask(:subscribe) else fail wrong_answer()
  watch(edit line, lease, options.cabin, title) catch e {
    line.send(:unsubscribe)
    fail e
  }

  line.send(:unsubscribe)
}

fn wrong_answer() -> error.Error { error.other("the server's answer doesn't fit the question") }

fn withdraw(edit line: Line, title: Str) {
  match line.answer_to(:withdraw(title)) {
    :withdrawn => {}
    :refused(:not_the_box) => fail error.other("only the distribution box may withdraw a movie")
    :refused(refusal) => fail error.other("{refusal.message}")
    else => fail wrong_answer()
  }
}

fn list_movies(edit line: Line) {
  for movie in movies_on_offer(edit line) {
    wait = Duration.from_ms(movie.longest_wait_ms)
    Console.print(
      "{movie.title}: {Int(movie.channels).with_noun("channel", "channels")}, a wait of up to {wait}"
    )
  }
}

// A withdrawal renumbers the movies, so this starts over if there's one meanwhile.
fn movies_on_offer(edit line: Line) -> List<Listing> {
  var movies = List<Listing>()
  loop {
    match line.answer_to(:listing(u16(movies.size))) {
      :listing(movie) if movies.is_empty() or movie.movie_count == movies[0].movie_count => {
        movies.push(movie)
        if movies.size >= movie.movie_count { return movies }
      }
      :refused(:no_such_movie) if movies.is_empty() => return movies
      :listing(_) | :refused(:no_such_movie) => movies.clear()
      else => fail wrong_answer()
    }
  }
}

fn watch(edit line: Line, lease: Lease, cabin: u16, title: Str) {
  :plan(ticket) = line.ask(:plan(cabin, title)) else fail wrong_answer()
  Log.line(
    "starts in {Duration.from_ms(ticket.wait_ms)}, and needs a buffer of {ticket.buffer_bytes} bytes"
  )

  var repaired_count = 0
  lost_count = play(edit line, lease, ticket, edit repaired_count) catch e {
    report_repairs(repaired_count)
    fail e
  }

  report_repairs(repaired_count)
  if lost_count > 0 { fail error.other("segments lost: {lost_count}") }
}

fn report_repairs(count: Int) {
  if count > 0 { Log.line("segments repaired: {count}") }
}

// Writes the movie to standard output, and returns how many segments were lost.
fn play(edit line: Line, lease: Lease, ticket: Ticket, edit repaired_count: Int) -> Size {
  // The queue keeps a slow player from holding up the listening.
  Queue.new<List<u8>>(tasks.unlimited).with_handle(screen => {
    (lost_count, _) = tasks.all(
      () => {
        count = listen(edit line, lease, ticket, edit repaired_count, bytes => {
          _ = queue.put(screen, bytes)
        })

        queue.close(screen)
        count
      },
      () => {
        while queue.pop(screen) is :ok(bytes) { io.write_stdout(bytes) }
      },
    )
    lost_count
  })
}

// Shows each segment in order, and returns how many were lost.
fn listen(
  edit line: Line,
  lease: Lease,
  ticket: Ticket,
  edit repaired_count: Int,
  show: fn(take List<u8>),
) -> Size {
  duration = Duration.from_ms(lease.duration_ms)
  var now = Clock.monotonic(), renewed_at = now, renews_at = renewed_at + duration / 3
  var receiver = receiver.new(ticket, now), lost_count = 0
  while not receiver.is_done() and not tasks.is_canceled() {
    received = line.receive(min(receiver.wakes_at(now) else renews_at, renews_at))
    now = Clock.monotonic()
    if received is some(datagram) {
      match wire.decode_reply(datagram)?.answer {
        some(:token(token)) => line.use_token(token)
        some(:subscribed(renewed)) => {
          if renewed.run != ticket.run { fail error.other("the server has restarted") }
          renewed_at = now
          renews_at = renewed_at + duration / 3
        }
        else => if wire.decode_piece(datagram) is some(piece) {
          receiver.accept(piece, now)
        } else if wire.decode_spare(datagram) is some(spare) {
          receiver.accept_spare(spare)
        }
      }
    } else if now >= renews_at {
      if now > renewed_at + duration { fail error.other("the server has gone") }
      line.send(:subscribe)
      renews_at = now + 1s
    }

    while receiver.next_outcome(now) is some(outcome) {
      match outcome {
        :whole(bytes) => show(bytes)
        :rebuilt(bytes) => {
          show(bytes)
          repaired_count += 1
        }
        :lost(segment) => {
          Log.line("segment {segment} was lost")
          lost_count += 1
        }
      }
    }
  }

  lost_count
}
