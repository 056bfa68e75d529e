// The front desk, which answers each request with one datagram.
import addr
import net
import shared_state
import tasks
import /share/wire { Answer, Lease, Listing, Reply, Request, Ticket }
import ./inbox { Datagram, Inbox }
import ./library { Movie }
import ./station { Admission, Settings, Shared, Station }
import ./subscriptions
import ./tokens { Tokens }

// The most datagrams that are taken in for each one that's answered.
const intake_per_answer = 64

shared port Waiting = Inbox { is_empty, put, next }

type Desk { movies: [Movie], settings: Settings, tokens: Tokens }

// Returns once it's canceled, or if the socket fails.
pub fn serve(socket: net.Socket, movies: [Movie], settings: Settings) {
  desk = Desk { movies, settings, tokens: tokens.new() }
  with Waiting = inbox.new(settings.box) {
    tasks.workers<Datagram>(
      limits: tasks.request_limits,
      () => next_datagram(socket),
      datagram => desk.handle(socket, datagram),
    )
  }
}

fn next_datagram(socket: net.Socket) -> tasks.Next<Datagram> {
  var bytes = List<u8>()
  if Waiting.is_empty() {
    match Udp.receive(socket, edit bytes, wire.max_datagram_size) {
      :ok(_, sender) => Waiting.put(sender, bytes)
      :refused | :timed_out => return :not_yet
      :closed | :canceled | :malformed => return :done
    }
  }

  // This leaves less time for answering cabins, so it's only done until the box has been heard.
  if shared_state.read(Shared, state => state.is_box_awaited(Clock.monotonic())) {
    take_in_backlog(socket)
  }

  :ok(Waiting.next() else return :not_yet)
}

fn take_in_backlog(socket: net.Socket) {
  var bytes = List<u8>()
  for _ in 0..intake_per_answer {
    bytes.clear()
    :ok(_, sender) = Udp.receive_now(socket, edit bytes, wire.max_datagram_size) else return
    Waiting.put(sender, bytes)
  }
}

fn Desk.handle(self, socket: net.Socket, datagram: Datagram) {
  request = wire.decode_request(datagram.bytes) else return
  answer = @answer(datagram.sender, request, Clock.monotonic()) else return

  // If the reply is lost, the client asks again.
  _ = Udp.reply(socket, datagram.sender, Reply { id: request.id, answer }.encode())
}

// Returns none for a sender that has no address to reply to.
fn Desk.answer(self, sender: net.Peer, request: Request, now: MonotonicTime) -> Answer? {
  // A stream is only begun for a sender who asked for it, from the box's address, with a good
  // token.
  claim before Station.subscribe(_, caller, _) {
    caller == sender
      and request.question is :subscribe
      and sender.endpoint() is some(from)
      and from.address.unmapped() == @settings.box.unmapped()
      and any Tokens.accepts(_, token, checked, _) returned is_good {
        is_good and token == request.token and checked == from
      }
  }

  // Nobody can end another's.
  claim before Station.unsubscribe(_, caller) {
    caller == sender and request.question is :unsubscribe and Tokens.accepts returned true
  }

  // A movie is only withdrawn if the box asked for that, by its title and with a good token.
  claim before Station.withdraw(_, number) {
    request.question is :withdraw(title)
      and @movies.get(number)?.title == title
      and sender.endpoint() is some(from)
      and from.address.unmapped() == @settings.box.unmapped()
      and any Tokens.accepts(_, token, checked, _) returned is_good {
        is_good and token == request.token and checked == from
      }
  }

  endpoint = try sender.endpoint()
  if not @tokens.accepts(request.token, endpoint, now) {
    return :token(@tokens.issue(endpoint, now))
  }

  match request.question {
    :listing(place) => @listing(place)
    :plan(cabin, title) => @plan(cabin, title, now)
    :subscribe => @subscribe(sender, endpoint.address, now)
    :unsubscribe => {
      shared_state.change(Shared, (state, _) => state.unsubscribe(sender))
      :unsubscribed
    }
    :withdraw(title) => @withdraw(endpoint.address, title)
  }
}

fn Desk.listing(self, place: Size) -> Answer {
  shared_state.read(Shared, state => {
    on_offer = state.on_offer()
    number = on_offer.get(place) else return :refused(:no_such_movie)
    :listing(Listing {
      movie_count: u16(on_offer.size),
      size: u64(@movies[number].cut.size),
      channels: u8(state.channels_of(number)),
      longest_wait_ms: u32(state.longest_wait(number).ms()),
      title: @movies[number].title,
    })
  })
}

fn Desk.number_of(self, title: Str) -> Size? { @movies.find_where(movie => movie.title == title) }

fn Desk.plan(self, cabin: u16, title: Str, now: MonotonicTime) -> Answer {
  // Every movie on offer can be asked for, and a cabin is only told what the station has
  // undertaken.
  claim if result is not :plan(_) {
    not @movies.any(movie => movie.title == title) or Station.offers returned false
  }

  claim before Station.offers(_, number) { @movies.get(number)?.title == title }
  claim if result is :plan(ticket) {
    any Station.admit(_, _, number, _) returned admission {
      @movies.get(number)?.title == title and tells(ticket, admission, @settings)
    }
  }

  number = @number_of(title) else return :refused(:no_such_movie)

  // This is one change, so that no withdrawal can come between the test and the plan.
  admission = shared_state.change(Shared, (state, _) => {
    if state.offers(number) { state.admit(cabin, number, now) } else { none }
  }) else return :refused(:no_such_movie)

  :plan(ticket_for(admission, @settings))
}

// The ticket has the plan and its buffer exactly, and its wait rounded up to a millisecond.
spec fn tells(ticket: Ticket, admission: Admission, settings: Settings) -> Bool {
  plan = admission.plan
  ticket.run == settings.run
    and ticket.slot_ms * 1000 == settings.slot_length.micros()
    and ticket.movie == plan.movie
    and ticket.start_slot == plan.start
    and 0 <= ticket.wait_ms * 1000 - admission.wait.micros() < 1000
    and ticket.buffer_bytes == admission.buffer_bytes
    and ticket.legs.size == plan.legs.size
    and every at, leg in plan.legs {
      ticket.legs[at].channel == leg.channel
        and ticket.legs[at].first_segment == leg.first
        and ticket.legs[at].first_segment + ticket.legs[at].segment_count == leg.end
    }
}

fn ticket_for(admission: Admission, settings: Settings) -> Ticket {
  claim tells(result, admission, settings)

  Admission { plan, wait, buffer_bytes } = admission
  Ticket {
    run: settings.run,
    movie: u16(plan.movie),
    start_slot: u64(plan.start),
    slot_ms: u32(settings.slot_length.ms()),
    wait_ms: u32(wait.round_up(1ms).ms()),
    buffer_bytes: u64(buffer_bytes),
    legs: plan.legs.map(leg => wire.Leg {
      channel: u16(leg.channel),
      first_segment: u32(leg.first),
      segment_count: u32(leg.size()),
    }),
  }
}

fn Desk.is_box(self, address: addr.Addr) -> Bool { address.unmapped() == @settings.box.unmapped() }

fn Desk.subscribe(self, sender: net.Peer, address: addr.Addr, now: MonotonicTime) -> Answer {
  if not @is_box(address) { return :refused(:not_the_box) }
  has_room = shared_state.change(Shared, (state, _) => state.subscribe(sender, now))
  if not has_room { return :refused(:too_many_boxes) }
  :subscribed(Lease {
    run: @settings.run,
    channel_count: u16(@settings.channel_count),
    duration_ms: u32(subscriptions.lease.ms()),
  })
}

fn Desk.withdraw(self, address: addr.Addr, title: Str) -> Answer {
  // The box can withdraw any movie, and is only told so once that has been done.
  claim (result is :withdrawn)
    == (address.unmapped() == @settings.box.unmapped()
      and @movies.any(movie => movie.title == title))
  claim if result is :withdrawn {
    any Station.withdraw(_, number) returned _ { @movies.get(number)?.title == title }
  }

  if not @is_box(address) { return :refused(:not_the_box) }
  number = @number_of(title) else return :refused(:no_such_movie)
  was_on_offer = shared_state.change(Shared, (state, _) => state.withdraw(number))
  if was_on_offer { Log.line("withdrew {title}") }
  :withdrawn
}
