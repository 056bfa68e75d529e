// Who is being sent the channels. A subscription lapses unless it's renewed, so that a box that has
// gone away isn't flooded for ever.
import net

pub const lease = 30s

// A box is expected to renew when this much of its lease is left.
const renewal_window = 20s

// There's one box, but if it restarts, it calls from a new port before its old lease has lapsed.
const max_subscribers = 4

pub type Subscriptions { ends: Map<net.Peer, MonotonicTime> = Map() }

pub fn new() -> Subscriptions {
  claim result.ends.is_empty()

  Subscriptions {}
}

pub spec fn Subscriptions.is_live(self, caller: net.Peer, now: MonotonicTime) -> Bool {
  @ends.get(caller) is some(end) and now < end
}

// Nobody but `caller` has gained or lost any time.
pub spec fn Subscriptions.keeps_others(
  self,
  earlier: Subscriptions,
  caller: net.Peer,
  now: MonotonicTime,
) -> Bool {
  every other: net.Peer {
    if other != caller and (@is_live(other, now) or earlier.is_live(other, now)) {
      @ends.get(other) == earlier.ends.get(other)
    }
  }
}

// Begins a subscription or renews one. Returns false if there's no room for it.
pub fn Subscriptions.add(edit self, caller: net.Peer, now: MonotonicTime) -> Bool {
  // A renewal is never refused.
  claim if (old self).is_live(caller, now) { result }
  claim if result { @ends.get(caller) == now + 30s } else { not @is_live(caller, now) }
  claim @keeps_others(old self, caller, now)

  @ends.retain((_, end) => now < end)
  if @ends.size >= max_subscribers and not @ends.has(caller) { return false }
  @ends[caller] = now + lease
  true
}

pub fn Subscriptions.remove(edit self, caller: net.Peer) {
  claim not @ends.has(caller)
  claim every other: net.Peer {
    other == caller or @ends.get(other) == (old @ends).get(other)
  }

  @ends.swap_remove(caller)
}

pub fn Subscriptions.current(self, now: MonotonicTime) -> List<net.Peer> {
  claim every caller: net.Peer { result.has(caller) == @is_live(caller, now) }

  @ends.filter_map((caller, end) => if now < end { caller } else { none })
}

// Nobody is subscribed, or a renewal is due.
pub fn Subscriptions.is_box_awaited(self, now: MonotonicTime) -> Bool {
  @ends.all((_, end) => end <= now) or @ends.any((_, end) => 0s < end - now <= renewal_window)
}
