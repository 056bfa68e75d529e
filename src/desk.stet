// The front desk, which answers each request with one datagram.
import net
import tasks
import /share/wire { Answer, Listing, Reply }
import ./library { Movie }

data Datagram { sender: net.Peer, bytes: List<u8> }

// Returns once it's canceled, or if the socket fails.
pub fn serve(socket: net.Socket, movies: [Movie]) {
  tasks.workers<Datagram>(
    limits: tasks.request_limits,
    () => next_datagram(socket),
    datagram => handle_datagram(socket, movies, datagram),
  )
}

fn next_datagram(socket: net.Socket) -> tasks.Next<Datagram> {
  var bytes = List<u8>()
  match Udp.receive(socket, edit bytes, wire.max_datagram_size) {
    :ok(_, sender) => :ok(Datagram { sender, bytes })
    :refused | :timed_out => :not_yet
    :closed | :canceled | :malformed => :done
  }
}

fn handle_datagram(socket: net.Socket, movies: [Movie], datagram: Datagram) {
  request = wire.decode_request(datagram.bytes) else return
  answer = match request.question {
    :listing(movie) => listing(movies, movie)
  }

  // If the reply is lost, the client asks again.
  _ = Udp.reply(socket, datagram.sender, Reply { id: request.id, answer }.encode())
}

fn listing(movies: [Movie], number: Size) -> Answer {
  movie = movies.get(number) else return :refused(:no_such_movie)
  :listing(Listing { movie_count: u16(movies.size), size: u64(movie.size), title: movie.title })
}
