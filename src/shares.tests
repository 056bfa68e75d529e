const feature = timetable.new(7200)

expect least(feature, 600) == 5
expect least(feature, 15) == 10
expect least(feature, 14) is none

test "popular movies get more channels, and the others keep their least" {
  movies = [feature, feature, feature]
  expect divide(movies, [5, 5, 5], [0, 0, 0], 21) == [7, 7, 7]
  expect divide(movies, [5, 5, 5], [3, 40, 10], 21) == [5, 9, 7]
  expect divide(movies, [5, 5, 5], [0, 60_000, 0], 20) == [5, 10, 5]
  expect divide(movies, [5, 5, 5], [0, 60_000, 0], 15) == [5, 5, 5]
  expect divide(movies, [5, 5, 5], [0, 60_000, 0], 99) == [10, 10, 10]
}

test "a withdrawn movie gets no channels, however popular it was" {
  movies = [feature, feature, feature]
  expect divide(movies, [5, withdrawn, 5], [0, 60_000, 0], 15) == [8, 0, 7]
  expect divide(movies, [withdrawn, withdrawn, 5], [9, 60_000, 0], 15) == [0, 0, 10]
  expect divide(movies, [withdrawn, withdrawn, withdrawn], [9, 60_000, 0], 15) == [0, 0, 0]
}

type Length = Int where 1 <= it <= 20_000
type FreeChannels = Int where 0 <= it <= 20

test "no other division has a smaller total wait" (
  lengths: [Length; 3],
  asked: [u16; 3],
  free: FreeChannels,
) {
  movies = lengths.map(length => timetable.new(length))
  viewers = asked.map(count => Size(count))
  best = total_wait(movies, viewers, divide(movies, [1, 1, 1], viewers, 3 + free))
  for a in 1..=movies[0].max_depth() {
    for b in 1..=movies[1].max_depth() {
      for c in 1..=movies[2].max_depth() {
        if a + b + c <= 3 + free { expect total_wait(movies, viewers, [a, b, c]) >= best }
      }
    }
  }
}

type Place = Int where 0 <= it <= 3

test "the others are treated as if a withdrawn movie had never been there" (
  lengths: [Length; 4],
  asked: [u16; 4],
  free: FreeChannels,
  gone: Place,
) {
  var movies = lengths.map(length => timetable.new(length))
  var viewers = asked.map(count => Size(count))
  least_shares = List.filled_by(4, movie => Size(if movie == gone { withdrawn } else { 1 }))
  var shares = divide(movies, least_shares, viewers, 4 + free)
  expect shares.remove(gone) == 0

  _ = movies.remove(gone)
  _ = viewers.remove(gone)
  expect shares == divide(movies, [1, 1, 1], viewers, 4 + free)
}

fn total_wait(movies: [Timetable], viewers: [Size], shares: [Size]) -> Int {
  List
    .filled_by(movies.size, movie => (viewers[movie] + 1) * movies[movie].gap(shares[movie]))
    .sum()
}
