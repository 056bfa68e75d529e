// How the channels are divided among the movies.
import ./timetable { Timetable }

// The share of a movie that has been withdrawn. Every movie on offer has at least one channel.
pub const withdrawn: Size = 0

// Returns the fewest channels with which the movie starts at least once in every `max_gap` slots,
// or none if no number of them is enough.
pub fn least(timetable: Timetable, max_gap: Int) -> Size? {
  claim if result is some(share) { timetable.is_enough(share, max_gap) }
  claim every fewer in 1..(result else timetable.max_depth() + 1) {
    not timetable.is_enough(fewer, max_gap)
  }

  1 + try timetable.gaps.find_where(gap => gap <= max_gap)
}

// Gives each movie its `least` share, and then each free channel to the movie whose viewers it
// saves the most waiting. A further channel always saves less than the one before it, so no other
// division has a smaller total wait. A movie whose least share is `withdrawn` gets none.
pub fn divide(
  timetables: [Timetable],
  least_shares: [Size],
  viewers: [Size],
  channel_count: Size,
) -> List<Size> {
  require least_shares.size == timetables.size and viewers.size == timetables.size
  require least_shares.sum() <= channel_count
  require every movie, share in least_shares { share <= timetables[movie].max_depth() }
  claim result.size == timetables.size and result.sum() <= channel_count
  claim every movie, share in result {
    least_shares[movie] <= share <= timetables[movie].max_depth()
  }

  // A withdrawn movie gets no channel, and every other gets some.
  claim every movie, share in result { (share == 0) == (least_shares[movie] == withdrawn) }

  // A channel is left idle only if no movie can use it.
  claim result.sum() == channel_count
    or every movie, share in result { share == withdrawn or share == timetables[movie].max_depth() }

  var shares = copy least_shares
  for _ in shares.sum()..channel_count {
    movie = most_deserving(timetables, shares, viewers) else break
    shares[movie] += 1
  }

  shares
}

// Every movie counts as having one more viewer, so that those nobody has asked for are treated
// alike.
fn most_deserving(timetables: [Timetable], shares: [Size], viewers: [Size]) -> Size? {
  require shares.size == timetables.size
  claim if result is none {
    every movie, share in shares { share == withdrawn or share == timetables[movie].max_depth() }
  }

  var best: Size? = none, best_saving = 0
  for movie, share in shares {
    invariant if best is none {
      best_saving == 0 and every full in 0..movie {
        shares[full] == withdrawn or shares[full] == timetables[full].max_depth()
      }
    }

    if share == withdrawn or share == timetables[movie].max_depth() { continue }
    saving = (viewers[movie] + 1) * timetables[movie].gap(share + 1)
    if saving > best_saving {
      best = movie
      best_saving = saving
    }
  }

  best
}
