// These tests run the real main on a simulated network, disk and clock.
import random
import server/scenarios { checkpoint, run_command, send_sigterm, udp_connect_to, wait, write_bytes }
import /share/wire { Answer, Question, Request }

with scenarios

fn film(seed: u64, size: Size) -> List<u8> {
  var rng = random.new(seed)
  List.filled_by(size, _ => u8(rng.below(256)))
}

const jaws = film(1, 1550)
const titanic = film(2, 3200)

fn with_server(scenario: fn()) {
  scenarios.run(
    main,
    settings: ["--listen", "127.0.0.1:8090", "--movies", "movies"],
    files: [
      ("movies/jaws", jaws),
      ("movies/titanic", titanic),
      ("movies/.hidden", "x"),
      ("movies/extras/poster", "x"),
    ],
    scenario,
  )
}

// Sends a datagram, and returns the next one that arrives, which is empty if none does.
fn send(client: Str, bytes: [u8]) -> List<u8> {
  udp_connect_to(client, 8090)
  write_bytes(client, bytes, 100ms).bytes()
}

fn ask_with(token: u64, client: Str, question: Question) -> Answer {
  datagram = send(client, Request { id: 7, token, question }.encode())
  reply = wire.decode_reply(datagram) else panic("no reply")
  expect reply.id == 7
  reply.answer
}

fn token_of(client: Str) -> u64 {
  :token(token) = ask_with(0, client, :listing(0)) else panic("no token")
  token
}

fn ask(client: Str, question: Question) -> Answer { ask_with(token_of(client), client, question) }

test "the movies are listed in order of title" {
  with_server(() => {
    expect ask("cabin", :listing(0)) is :listing(first) and first.title == "jaws"
    expect ask("cabin", :listing(1)) is :listing(second)
      and second.title == "titanic"
      and second.size == 3200
      and second.movie_count == 2
    expect ask("cabin", :listing(2)) == :refused(:no_such_movie)
  })
}

test "a token works only for the address that it was sent to" {
  with_server(() => {
    token = token_of("cabin")
    expect ask_with(token, "cabin", :listing(0)) is :listing(_)
    expect ask_with(token, "forger", :listing(0)) is :token(other) and other != token
  })
}

test "a token lasts for at least five minutes, and at most ten" {
  with_server(() => {
    wait(each(0s, 299s))
    token = token_of("cabin")
    wait(299s)
    expect ask_with(token, "cabin", :listing(0)) is :listing(_)
    wait(301s)
    expect ask_with(token, "cabin", :listing(0)) is :token(_)
  })
}

test "a datagram that isn't a request gets no reply" {
  with_server(() => {
    expect send("cabin", "hello").is_empty()
    expect send("cabin", wire.Reply { id: 1, answer: :refused(:no_such_movie) }.encode()).is_empty()
  })
}

test "the server won't start without something to show" {
  files: [(Str, [u8])] = [("none/.hidden", "x"), ("blank/jaws", "")]
  scenarios.run(main, autostart: false, files: files, () => {
    (folder, reason) = each(("none", "there are no movies"), ("blank", "is empty"))
    ended = run_command("--listen 127.0.0.1:8090 --movies {folder}")
    expect ended.exit_code == 1 and ended.stderr.contains(reason)
  })
}

test "the server stops when it's told to" {
  with_server(() => {
    since = checkpoint()
    send_sigterm()
    expect since.exit_codes() == [0] and checkpoint().at - since.at < 1000
  })
}
