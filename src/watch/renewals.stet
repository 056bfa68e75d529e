// Keeps the box's subscription alive while a movie plays. The server's answers also show whether it
// has restarted or gone.
import error
import /share/wire { Lease }
import ./line { Line }

// A renewal is repeated this often until it's answered. The tries outlast a hold-up of 30 seconds,
// with a few left over for a new token or a lost datagram.
pub const retry_interval = 1s
const max_tries = 35

// `run` is the run of the server that the plan is good for.
pub type Renewals {
  run: u32,
  interval: Duration,
  pub readonly due_at: MonotonicTime,
  unanswered_count: Int = 0,
}

pub fn new(lease: Lease, run: u32, now: MonotonicTime) -> Renewals {
  interval = Duration.from_ms(lease.duration_ms) / 3
  Renewals { run, interval, due_at: now + interval }
}

pub fn Renewals.is_unanswered(self) -> Bool { @unanswered_count > 0 }

// Sends the renewal that's due. Fails if the tries have run out.
pub fn Renewals.send(edit self, edit line: Line, now: MonotonicTime) {
  if @unanswered_count == max_tries { fail error.other("the server has gone") }
  line.send(:subscribe)
  @due_at = now + retry_interval
  @unanswered_count += 1
}

// Takes the server's answer to a renewal. Fails if it's from another run.
pub fn Renewals.confirm(edit self, renewed: Lease, now: MonotonicTime) {
  if renewed.run != @run { fail error.other("the server has restarted") }
  @due_at = now + @interval
  @unanswered_count = 0
}
