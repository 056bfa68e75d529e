// The front desk, which answers each request with one datagram.
import net
import tasks
import /share/wire { Answer, Listing, Reply, Request }
import ./library { Movie }
import ./tokens { Tokens }

type Desk { movies: [Movie], tokens: Tokens }

data Datagram { sender: net.Peer, bytes: List<u8> }

// Returns once it's canceled, or if the socket fails.
pub fn serve(socket: net.Socket, movies: [Movie]) {
  desk = Desk { movies, tokens: tokens.new() }
  tasks.workers<Datagram>(
    limits: tasks.request_limits,
    () => next_datagram(socket),
    datagram => desk.handle(socket, datagram),
  )
}

fn next_datagram(socket: net.Socket) -> tasks.Next<Datagram> {
  var bytes = List<u8>()
  match Udp.receive(socket, edit bytes, wire.max_datagram_size) {
    :ok(_, sender) => :ok(Datagram { sender, bytes })
    :refused | :timed_out => :not_yet
    :closed | :canceled | :malformed => :done
  }
}

fn Desk.handle(self, socket: net.Socket, datagram: Datagram) {
  request = wire.decode_request(datagram.bytes) else return
  answer = @answer(datagram.sender, request, Clock.monotonic()) else return

  // If the reply is lost, the client asks again.
  _ = Udp.reply(socket, datagram.sender, Reply { id: request.id, answer }.encode())
}

// Returns none for a sender that has no address to reply to.
fn Desk.answer(self, sender: net.Peer, request: Request, now: MonotonicTime) -> Answer? {
  endpoint = try sender.endpoint()
  if not @tokens.accepts(request.token, endpoint, now) {
    return :token(@tokens.issue(endpoint, now))
  }

  match request.question {
    :listing(movie) => @listing(movie)
  }
}

fn Desk.listing(self, number: Size) -> Answer {
  movie = @movies.get(number) else return :refused(:no_such_movie)
  :listing(Listing { movie_count: u16(@movies.size), size: u64(movie.size), title: movie.title })
}
