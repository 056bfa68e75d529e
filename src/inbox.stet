// The datagrams that are waiting for the desk.
//
// When requests come faster than they can be answered, the system drops them blindly, and losing
// the box's renewals would cut off every cabin. Taking a datagram in is much quicker than answering
// it. So while the box is awaited, the desk keeps the socket's buffer clear, and the inbox chooses
// what to drop.
import addr
import net
import /share/wire

// This is more than the socket's own buffer holds, so no burst is lost that would have fitted
// there.
const max_waiting = 4096

pub data Datagram { sender: net.Peer, bytes: List<u8> }

// The box's requests to subscribe and unsubscribe have a line of their own, which keeps them in
// order. The two lines take turns, so neither can shut the other out.
pub type Inbox {
  box: addr.Addr,
  urgent: Deque<Datagram> = Deque(),
  others: Deque<Datagram> = Deque(),
  was_urgent_last: Bool = false,
}

pub fn new(box: addr.Addr) -> Inbox { Inbox { box } }

pub fn Inbox.is_empty(self) -> Bool { @urgent.is_empty() and @others.is_empty() }

// Drops the datagram if its line is full.
pub fn Inbox.put(edit self, sender: net.Peer, bytes: [u8]) {
  is_urgent =
    wire.may_change_subscription(bytes) and sender.endpoint()?.address.unmapped() == @box.unmapped()
  edit line = if is_urgent { @urgent } else { @others }
  if line.size < max_waiting { line.push_back(Datagram { sender, bytes }) }
}

pub fn Inbox.next(edit self) -> Datagram? {
  @was_urgent_last = not @urgent.is_empty() and (@others.is_empty() or not @was_urgent_last)
  if @was_urgent_last { @urgent.pop_front() } else { @others.pop_front() }
}
