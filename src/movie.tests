test "a splice changes only the current branch, and can be undone" {
  var movie = Movie.new()
  _ = movie.apply(Splice { start: 0, count: 0, inputs: [1, 2, 3, 4] })
  movie.branch("risky")
  undo = movie.apply(Splice { start: 1, count: 2, inputs: [9] })
  expect movie.inputs().list() == [1, 9, 4] and movie.branches["main"].list() == [1, 2, 3, 4]
  _ = movie.apply(undo)
  expect movie.inputs().list() == [1, 2, 3, 4]
}

test "a branch is never replaced, and the current one can't be dropped" {
  var movie = Movie.new()
  for name in [Name("b"), Name("c")] { movie.branch(name) }
  expect movie.branch("main") fails :name_is_taken("main")
  expect movie.switch("d") fails :no_such_branch("d")
  expect movie.drop("d") fails :no_such_branch("d")
  expect movie.drop("c") fails :branch_is_current("c")
  movie.switch("b")
  _ = movie.drop("main")
  expect movie.branches.keys() == ["b", "c"] and movie.current == "b"
}

test is_name {
  "wall-jump.2" => true
  "rápido"      => true
  ""            => false
  "two words"   => false
  "a\nb"        => false
  "\x1b[2J"     => false
}

// A movie with these branches, which is on the first of them.
fn one_frame_each(frames: [(Name, Buttons)]) -> Movie {
  var branches = Branches()
  for (name, held) in frames { branches[name] = Inputs.of([held]) }
  Movie.of(branches, frames[0].0) else panic("the first branch is there")
}

test "a merge takes each side's changes, and keeps both versions of a branch that both changed" {
  base = one_frame_each([("a", 0), ("b", 0), ("c", 0), ("d", 0), ("e", 0), ("f", 0)])
  ours = one_frame_each([("a", 1), ("b", 1), ("c", 0), ("f", 1), ("a-2", 1)])
  theirs = one_frame_each([("b", 0), ("a", 2), ("c", 2), ("d", 0), ("e", 2), ("a-3", 2)])
  expect ours.merged(base.branches, theirs).movie == one_frame_each([
    ("a-4", 1),
    ("a", 2),
    ("b", 1),
    ("c", 2),
    ("e", 2),
    ("f", 1),
    ("a-2", 1),
    ("a-3", 2),
  ])
}
