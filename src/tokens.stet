// A datagram's sender can be forged, so a forger could have a stream sent to someone else. To stop
// that, each request has to repeat a token that was sent to its sender's address. Tokens are worked
// out from a secret, so a flood of forged requests uses no memory.
import addr
import siphash

// A token is good for the rest of the period that it was issued in, and for the next one.
const period = 5m

pub type Tokens { secret: [u8; 16], started: MonotonicTime }

pub fn new() -> Tokens {
  var secret = [u8(0); 16]
  for at, byte in Random.bytes(16) { secret[at] = byte }
  Tokens { secret, started: Clock.monotonic() }
}

pub fn Tokens.issue(self, sender: addr.Endpoint, now: MonotonicTime) -> u64 {
  @token_for(sender, @period_at(now))
}

pub fn Tokens.accepts(self, token: u64, sender: addr.Endpoint, now: MonotonicTime) -> Bool {
  current = @period_at(now)
  token == @token_for(sender, current) or token == @token_for(sender, current - 1)
}

fn Tokens.period_at(self, now: MonotonicTime) -> Int { (now - @started) / period }

fn Tokens.token_for(self, sender: addr.Endpoint, period_number: Int) -> u64 {
  siphash.siphash(@secret, "{sender} {period_number}")
}
