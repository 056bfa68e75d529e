// The datagrams that are waiting for the desk.
//
// When requests come faster than they can be answered, the system drops them blindly, and losing
// the box's renewals would cut off every cabin. Taking a datagram in is much quicker than answering
// it. So while a renewal is due, the desk keeps the socket's buffer clear, and the inbox chooses
// what to drop.
import addr
import net
import /share/wire

// This is more than the socket's own buffer holds, so no burst is lost that would have fitted
// there.
const max_waiting = 4096

pub data Datagram { sender: net.Peer, bytes: List<u8> }

// The box's renewals have a line of their own. The two lines take turns, so neither can shut the
// other out.
pub type Inbox {
  box: addr.Addr,
  renewals: Deque<Datagram> = Deque(),
  others: Deque<Datagram> = Deque(),
  was_renewal_last: Bool = false,
}

pub fn new(box: addr.Addr) -> Inbox { Inbox { box } }

pub fn Inbox.is_empty(self) -> Bool { @renewals.is_empty() and @others.is_empty() }

// Drops the datagram if its line is full.
pub fn Inbox.put(edit self, sender: net.Peer, bytes: [u8]) {
  is_renewal =
    wire.may_be_subscribe(bytes) and sender.endpoint()?.address.unmapped() == @box.unmapped()
  edit line = if is_renewal { @renewals } else { @others }
  if line.size < max_waiting { line.push_back(Datagram { sender, bytes }) }
}

pub fn Inbox.next(edit self) -> Datagram? {
  @was_renewal_last = not @renewals.is_empty() and (@others.is_empty() or not @was_renewal_last)
  if @was_renewal_last { @renewals.pop_front() } else { @others.pop_front() }
}
