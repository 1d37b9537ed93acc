// The file that holds a movie. A save replaces all of it or none, and never overwrites what
// another editor has saved since this one read it. An export writes one branch to another file.
import io
import ./editor { Editor, Merged }
import ./movie { Branches, Movie }
import ./movie_file

pub type RunFile {
  path: Path,
  saved: Movie,
  // What the latest save wrote. If that failed, the file may hold either this or `saved`.
  tried: Movie,
}

data ChangedElsewhere {}

// Unless it must exist, a missing file is an empty movie, and is created by the first save.
pub fn RunFile.open(take path: Path, must_exist: Bool = false) -> RunFile {
  contents = io.read(path) catch problem {
    if must_exist or problem.reason is not :missing { fail problem }
    return RunFile { path, saved: Movie.new(), tried: Movie.new() }
  }

  saved = movie_file.decode(contents)
  RunFile { path, saved, tried: saved }
}

// The movie that the file held when it was last read or saved.
pub fn RunFile.movie(self) -> read Movie { @saved }

// What to do if another editor has saved the file meanwhile.
pub type OnConflict = refuse | merge

// How a save went. A merge changes the editor's movie even if the save then fails, so it may have
// both.
pub data Outcome { merged: Merged?, problem: Text? }

pub fn RunFile.save(edit self, edit target: Editor, on_conflict: OnConflict) -> Outcome {
  var merged: Merged? = none
  io.update(copy @path, contents => {
    found = if contents is some(bytes) { movie_file.decode(bytes) } else { copy @saved }
    if found != @saved and found != @tried {
      if on_conflict is :refuse { fail ChangedElsewhere {} }
      latest = target.adopt_merge(target.movie.merged(@base_of(found), found))

      // This closure runs again if something changes the file without taking its turn.
      merged = if merged is some(earlier) { earlier.followed_by(latest) } else { latest }
    }

    (@saved, @tried) = (found, target.movie)
    movie_file.encode(target.movie).into_bytes()
  }) catch e {
    reason = match e {
      io.Error(problem) => "{problem}"
      ChangedElsewhere(_) | movie_file.Damaged(_) => "the file was changed meanwhile"
    }

    return Outcome { merged, problem: "can't save: {reason}" }
  }

  @saved = @tried
  Outcome { merged, problem: none }
}

// The branches that another editor started from. After a failed save, it may have read either
// version of one. If there's no telling which, that's left out, so that a merge keeps both sides.
fn RunFile.base_of(self, theirs: Movie) -> Branches {
  var base = copy @saved.branches
  base.retain((name, inputs) => @tried.branches.get(name) == inputs)
  for name, inputs in theirs.branches {
    if @saved.branches.get(name) == inputs or @tried.branches.get(name) == inputs {
      base[name] = inputs
    }
  }

  base
}

pub type WouldLoseWork = own_file | several_branches(Size)

// Replaces `out` with a run that has just the current branch. It's an update, so that it takes its
// turn with any editor that's saving there, and so that none can save between the test and the
// write.
pub fn RunFile.export(self, out: Path) {
  io.update(out, contents => exported(@saved, contents, io.is_same_file(@path, out)).into_bytes())
}

// The text of an export that's to replace `contents`, which is none if the file is missing.
fn exported(saved: Movie, contents: [u8]?, is_own_file: Bool) -> Text {
  // It reads back as that one branch, under the same name and frame for frame.
  claim if succeeds {
    any sent: Movie {
      movie_file.is_file_of(result, sent)
        and sent.branches.keys() == [saved.current]
        and sent.frames() == saved.frames()
    }
  }

  // It never replaces several branches, or anything that isn't a run.
  claim if succeeds and contents is some(bytes) and not bytes.is_empty() {
    movie_file.decode(bytes) returns held and held.branches.size == 1
  }

  // A missing or empty file, or a run of one branch, is replaced unless it's the run's own.
  claim if contents is none or (not is_own_file and contents?.size == 0) { succeeds }
  claim every held: Movie {
    if not is_own_file and contents is some(bytes) and movie_file.is_file_of(bytes, held) {
      succeeds == (held.branches.size == 1)
    }
  }

  // No branch in the run's own file is lost or changed, whoever saved it.
  claim every held: Movie {
    if succeeds and is_own_file and contents is some(bytes) and movie_file.is_file_of(bytes, held) {
      every name, inputs in held.branches { name == saved.current and inputs == saved.inputs() }
    }
  }

  alone = saved.current_alone()
  if contents is some(bytes) and (is_own_file or not bytes.is_empty()) {
    held = movie_file.decode(bytes)
    if is_own_file and held != alone { fail WouldLoseWork.own_file }
    if held.branches.size > 1 { fail WouldLoseWork.several_branches(held.branches.size) }
  }

  movie_file.encode(alone)
}
