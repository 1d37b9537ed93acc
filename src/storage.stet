// The file that holds a movie. A save replaces all of it or none, and never overwrites what
// another editor has saved since this one read it.
import io
import ./movie { Movie }
import ./movie_file

pub type RunFile { path: Path, saved: Movie }

pub data ChangedElsewhere {}

// A missing file is an empty movie, and isn't created until there's something to save.
pub fn RunFile.open(take path: Path) -> RunFile {
  contents = io.read(path) catch io.Error { reason: :missing, .. } {
    return RunFile { path, saved: Movie.new() }
  }

  RunFile { path, saved: movie_file.decode(contents) }
}

// The movie that the file held when it was last read or saved.
pub fn RunFile.movie(self) -> Movie { @saved }

pub fn RunFile.save(edit self, edited: Movie) {
  io.update(@path, contents => {
    found = if contents is some(bytes) { movie_file.decode(bytes) } else { Movie.new() }
    if found != @saved { fail ChangedElsewhere {} }
    movie_file.encode(edited).into_bytes()
  })

  @saved = edited
}
