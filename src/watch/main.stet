// watch --server HOST:PORT [--cabin NUMBER] [TITLE]
// watch --server HOST:PORT --withdraw TITLE
//
// A distribution box and one cabin in a single program, for trying out the server.
import cli
import cores
import error
import io
import queue { Queue }
import settings
import tasks
import /share/wire { Lease, Listing, Ticket }
import ./line { Line }
import ./receiver { Outcome, Receiver }
import ./renewals { Renewals, retry_interval }

// Writes a movie to standard output as it arrives. With no title, it lists the movies.
data Options {
  server: settings.Peer,  // where the carousel listens
  cabin: u16 = 1,         // this cabin's number
  withdraw: Text?,        // take this movie off offer, until the server restarts
  title: Text?,           // the movie to watch
} where withdraw is none or title is none, "give either --withdraw or a movie to watch"

Options is cli.Cli { withdraw as "--withdraw TITLE", title as "TITLE" }

fn main() {
  options = cli.read<Options>("watch")
  if options.withdraw is not none
      and Env.args().count(word => word.cut('=').0 == "--withdraw") > 1 {
    // The parser has kept only the last.
    fail cli.invalid("watch", "give --withdraw only once")
  }

  if options.title is some(title) { return watch(options.server, options.cabin, title) }
  var line = line.connect(options.server.host, options.server.port)
  if options.withdraw is some(unwanted) {
    withdraw(edit line, unwanted)
  } else {
    list_movies(edit line)
  }
}

fn wrong_answer() -> error.Error { error.other("the server's answer doesn't fit the question") }

fn withdraw(edit line: Line, title: Str) {
  :withdrawn = line.ask(:withdraw(title)) else fail wrong_answer()
}

fn list_movies(edit line: Line) {
  for movie in movies_on_offer(edit line) {
    wait = Duration.from_ms(movie.longest_wait_ms)
    Console.print(
      "{movie.title}: {Int(movie.channels).with_noun("channel", "channels")}, a wait of up to {wait}"
    )
  }
}

// A withdrawal renumbers the movies, so this starts over if there's one meanwhile.
fn movies_on_offer(edit line: Line) -> List<Listing> {
  var movies = List<Listing>()
  loop {
    match line.answer_to(:listing(u16(movies.size))) {
      :listing(movie) if movies.is_empty() or movie.movie_count == movies[0].movie_count => {
        movies.push(movie)
        if movies.size >= movie.movie_count { return movies }
      }
      :refused(:no_such_movie) if movies.is_empty() => return movies
      :listing(_) | :refused(:no_such_movie) => movies.clear()
      else => fail wrong_answer()
    }
  }
}

// The segments that are waiting for the player.
locked port Screen = Queue<List<u8>> { handle }

fn screen(take request: queue.Request<List<u8>>) -> queue.Response<List<u8>> {
  Screen.handle(request)
}

// Writes the movie to standard output.
fn watch(server: settings.Peer, cabin: u16, title: Str) {
  // The queue keeps a slow player from holding up the listening. Writing to a file blocks a whole
  // core, so that's done on core 1, while this one listens.
  with Screen = Queue.new<List<u8>>(tasks.unlimited) {
    (_, tally) = tasks.all(
      () => cores.each(2, core => if core == 1 { write_segments() }),
      () => {
        counted = tune_in(server, cabin, title)
        queue.close(screen)
        counted
      },
    )
    if tally.lost > 0 { fail error.other("segments lost: {tally.lost}") }
  }
}

fn write_segments() {
  while queue.pop(screen) is :ok(bytes) { io.write_stdout(bytes) }
}

// How many segments didn't come whole.
data Tally { repaired: Int = 0, lost: Int = 0 }

// Subscribes for as long as it takes to get the movie.
fn tune_in(server: settings.Peer, cabin: u16, title: Str) -> Tally {
  var line = line.connect(server.host, server.port), tally = Tally {}
  :subscribed(lease) = line.ask(:subscribe) else fail wrong_answer()
  failure: error.Error? = {
    ticket = ask_for_plan(edit line, cabin, title)
    listen(edit line, lease, ticket, outcome => {
      tally.count(outcome)
      show(outcome)
    })

    none
  } catch e {
    e
  }

  sign_off(edit line, tally)
  if failure is some(e) { fail e }
  tally
}

fn ask_for_plan(edit line: Line, cabin: u16, title: Str) -> Ticket {
  :plan(ticket) = line.ask(:plan(cabin, title)) else fail wrong_answer()
  Log.line(
    "starts in {Duration.from_ms(ticket.wait_ms)}, and needs a buffer of {ticket.buffer_bytes} bytes"
  )
  ticket
}

fn Tally.count(edit self, outcome: Outcome) {
  match outcome {
    :whole(_) => {}
    :rebuilt(_) => @repaired += 1
    :lost(_) => @lost += 1
  }
}

fn show(take outcome: Outcome) {
  match take outcome {
    :whole(bytes) | :rebuilt(bytes) => _ = queue.put(screen, bytes)
    :lost(segment) => Log.line("segment {segment} was lost")
  }
}

// If the player has gone, this task has been canceled.
fn sign_off(edit line: Line, tally: Tally) {
  if tally.repaired > 0 { Log.line("segments repaired: {tally.repaired}") }
  as_cleanup(() => line.send(:unsubscribe))
}

// Follows the plan, and hands over each segment's outcome in order. Fails if the server restarts or
// goes.
fn listen(edit line: Line, lease: Lease, ticket: Ticket, hand_over: fn(take Outcome)) {
  var renewals = renewals.new(lease, ticket.run, Clock.monotonic())
  var receiver = receiver.new(ticket, Clock.monotonic())

  // The plan's first pieces may have overtaken it.
  var datagrams = line.take_backlog()
  while not receiver.is_done() and not tasks.is_canceled() {
    now = Clock.monotonic()
    for datagram in datagrams {
      dispatch(datagram, now, edit line, edit renewals, edit receiver)
    }

    if now >= renewals.due_at {
      if renewals.is_unanswered() { receiver.excuse_silence(retry_interval) }
      renewals.send(edit line, now)
    }

    if receiver.next_outcome(now) is some(outcome) {
      hand_over(outcome)

      // When a leg ends, thousands of segments may be ready at once. The socket would overflow long
      // before they were all handed over, so it's emptied after each one.
      datagrams = line.take_backlog()
    } else {
      deadline = min(receiver.wakes_at(now) else renewals.due_at, renewals.due_at)
      datagrams = if line.receive(deadline) is some(datagram) { [datagram] } else { [] }
    }
  }
}

// Gives a datagram to the part of the viewer that it's for, or drops it.
fn dispatch(
  datagram: [u8],
  now: MonotonicTime,
  edit line: Line,
  edit renewals: Renewals,
  edit receiver: Receiver,
) {
  match wire.decode_reply(datagram)?.answer {
    some(:token(token)) => line.use_token(token)
    some(:subscribed(lease)) => renewals.confirm(lease, now)
    else => if wire.decode_piece(datagram) is some(piece) {
      receiver.accept(piece, now)
    } else if wire.decode_spare(datagram) is some(spare) {
      receiver.accept_spare(spare)
    }
  }
}
