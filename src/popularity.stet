// How many cabins want each movie. A cabin counts once, for the movie that it asked for last, so
// one that repeats its request doesn't count for more.
import shared_state { Table, Visitor }

const remembered_for = 1h

data Choice { movie: Size, made_at: MonotonicTime }

pub type Popularity { choices: Table<u16, Choice> = Table() }

pub fn new() -> Popularity { Popularity {} }

pub fn Popularity.visit_tables(edit self, edit visitor: Visitor) { @choices.visit(edit visitor) }

pub fn Popularity.note(edit self, cabin: u16, movie: Size, now: MonotonicTime) {
  @choices.put(cabin, Choice { movie, made_at: now })
}

pub fn Popularity.viewers(self, movie_count: Size, now: MonotonicTime) -> List<Size> {
  var counts = List.filled(movie_count, Size(0))
  @choices.each((_, choice) => {
    if now - choice.made_at < remembered_for { counts[choice.movie] += 1 }
  })

  counts
}
