// The movies on disk. The server treats each one as plain bytes, which play at a constant rate.
import error
import io
import ./timetable { SegmentCount }

pub type SegmentSize = Int where 1 <= it <= 16 << 20

// Only the last segment may be shorter than `segment_size`.
pub type Movie {
  pub readonly title: Text,
  pub readonly size: Size,
  pub readonly segment_size: SegmentSize,
  pub readonly segment_count: SegmentCount,
}

// Returns the folder's files in order of name, apart from hidden ones.
pub fn open(folder: Path, segment_size: SegmentSize) -> List<Movie> {
  var movies = List<Movie>()
  for title in io.list_names(folder) {
    if title.starts_with(".") { continue }
    file = io.open("{folder}/{title}")
    if file.stat().kind is not :file { continue }
    size = file.size()
    if size == 0 { fail error.other("the movie {title} is empty") }
    segment_count = SegmentCount.of(size.ceil_div(segment_size))
      else fail error.other("the movie {title} needs a larger --segment-bytes")
    movies.push(Movie { title, size, segment_size, segment_count })
  }

  if movies.is_empty() {
    fail error.other("there are no movies in {folder.display()}")
  }

  movies
}
