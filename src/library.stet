// The movies on disk. The server treats each one as plain bytes, which play at a constant rate.
import error
import io

pub type Movie { pub readonly title: Text, pub readonly size: Size }

// Returns the folder's files in order of name, apart from hidden ones.
pub fn open(folder: Path) -> List<Movie> {
  var movies = List<Movie>()
  for title in io.list_names(folder) {
    if title.starts_with(".") { continue }
    file = io.open("{folder}/{title}")
    if file.stat().kind is not :file { continue }
    size = file.size()
    if size == 0 { fail error.other("the movie {title} is empty") }
    movies.push(Movie { title, size })
  }

  if movies.is_empty() {
    fail error.other("there are no movies in {folder.display()}")
  }

  movies
}
