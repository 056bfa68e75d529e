// The movies on disk. The server treats each one as plain bytes, which play at a constant rate.
import crc
import error
import io
import tasks
import ./cut { Cut, SegmentSize }

// A read times out after 30 seconds, even if it was the server that was held up and not the disk.
// So it gets another try, of this long.
const second_try = 2s

// The file stays open, so renaming or removing it doesn't disturb anyone who's watching.
pub type Movie {
  pub readonly title: Text,
  pub readonly cut: Cut,
  file: io.File,
  checksums: List<u32>,
}

// Only this module can make one, so a segment can't be sent without having been checked.
pub type Segment { pub readonly bytes: List<u8>, pub readonly checksum: u32 }
  claim crc.crc32(0, @bytes) == @checksum

// Returns the folder's files in order of name, apart from hidden ones. It reads them all through.
pub fn open(folder: Path, segment_size: SegmentSize) -> List<Movie> {
  var movies = List<Movie>()
  for title in io.list_names(folder) {
    if title.starts_with(".") { continue }

    // Look before opening, since a folder such as lost+found may not be readable.
    path: Path = "{folder}/{title}"
    if io.stat(path)?.kind == :file { movies.push(scan(title, io.open(path), segment_size)) }
  }

  if movies.is_empty() {
    fail error.other("there are no movies in {folder.display()}")
  }

  movies
}

fn scan(title: Str, take file: io.File, segment_size: SegmentSize) -> Movie {
  size = file.size()
  if size == 0 { fail error.other("the movie {title} is empty") }
  cut = cut.new(size, segment_size)
    else fail error.other("the movie {title} needs a larger --segment-bytes")

  var movie = Movie { title, cut, file, checksums: [] }
  for number in 0..movie.cut.segment_count {
    movie.checksums.push(crc.crc32(0, movie.read_unchecked(number)))
  }

  movie
}

// The segment has the size and the checksum that this one of the movie's had at the start.
pub spec fn Movie.has(self, number: Int, segment: Segment) -> Bool {
  segment.bytes.size == @cut.bytes_in(number) and @checksums.get(number) == segment.checksum
}

// Fails if the segment isn't as it was when the server started.
pub fn Movie.read_segment(self, number: Int) -> Segment {
  require 0 <= number < @cut.segment_count
  claim if succeeds { @has(number, result) }

  bytes = @read_unchecked(number)
  checksum = @checksums[number]
  if crc.crc32(0, bytes) != checksum { fail error.other("segment {number} of {@title} is damaged") }
  Segment { bytes, checksum }
}

fn Movie.read_unchecked(self, number: Int) -> List<u8> {
  at = number * @cut.segment_size
  var bytes = List.filled(min(@cut.segment_size, @cut.size - at), u8(0))
  size = @file.read_at(at, edit bytes) catch io.Error { reason: :busy, .. } {
    tasks.limit_waits(second_try, () => @file.read_at(at, edit bytes))
  }

  if size < bytes.size { fail error.other("the movie {@title} has been cut short") }

  bytes
}
