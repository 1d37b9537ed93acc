// The file that holds a movie. A save replaces all of it or none, and never overwrites what
// another editor has saved since this one read it.
import io
import ./movie { Movie }
import ./movie_file

pub type RunFile { path: Path, saved: Movie }

pub data ChangedElsewhere {}

// A missing file is an empty movie, and isn't created until there's something to save.
pub fn RunFile.open(take path: Path) -> RunFile {
  contents = io.read(path) catch io.Error { reason: :missing, .. } {
    return RunFile { path, saved: Movie.new() }
  }

  RunFile { path, saved: movie_file.decode(contents) }
}

// The movie that the file held when it was last read or saved.
pub fn RunFile.movie(self) -> read Movie { @saved }

// What to do if another editor has saved the file meanwhile.
pub type OnConflict = refuse | merge

// Afterward, `movie` is the edited one, or the result of merging it.
pub fn RunFile.save(edit self, edited: Movie, on_conflict: OnConflict) {
  var written = copy edited
  io.update(@path, contents => {
    found = if contents is some(bytes) { movie_file.decode(bytes) } else { @saved }
    if found == @saved {
      written = edited
    } else {
      if on_conflict is :refuse { fail ChangedElsewhere {} }
      written = edited.merged(@saved, found)
    }

    movie_file.encode(written).into_bytes()
  })

  @saved = written
}
