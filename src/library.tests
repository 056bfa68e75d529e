import system { FakeDisk }

fn disk_with_movie() -> FakeDisk {
  var disk = FakeDisk.new()
  disk.files["movies/jaws"] = copy "dun dun du".bytes
  disk
}

with Fs, Disk, FileInfo, FileControl = disk_with_movie()

test "a movie is cut into segments, and the last may be short" {
  movies = open("movies", 4)
  expect movies[0].cut.segment_count == 3
  expect movies[0].read_segment(0).bytes == "dun "
  expect movies[0].read_segment(2).bytes == "du"
  expect open("movies", 5)[0].cut.segment_count == 2
}

test "a segment that has changed is refused, and the others aren't" {
  movies = open("movies", 4)
  io.open_to_write("movies/jaws").write_at(5, "o")
  expect movies[0].read_segment(1) fails _
  expect movies[0].read_segment(2).bytes == "du"
}

test "a segment that has been cut off is refused" {
  movies = open("movies", 4)
  io.open_to_write("movies/jaws").resize(9)
  expect movies[0].read_segment(2) fails _
}
