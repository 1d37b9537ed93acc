test "a splice changes only the current branch, and can be undone" {
  var movie = Movie.new()
  _ = movie.apply(Splice { start: 0, count: 0, inputs: [1, 2, 3, 4] })
  movie.branch("risky")
  undo = movie.apply(Splice { start: 1, count: 2, inputs: [9] })
  expect movie.inputs() == [1, 9, 4] and movie.branches["main"] == [1, 2, 3, 4]
  _ = movie.apply(undo)
  expect movie.inputs() == [1, 2, 3, 4]
}

test "a branch is never replaced, and the current one can't be dropped" {
  var movie = Movie.new()
  for name in [Name("b"), Name("c")] { movie.branch(name) }
  expect movie.branch("main") fails :name_is_taken("main")
  expect movie.switch("d") fails :no_such_branch("d")
  expect movie.drop("d") fails :no_such_branch("d")
  expect movie.drop("c") fails :branch_is_current("c")
  movie.switch("b")
  movie.drop("main")
  expect movie.branches.keys() == ["b", "c"] and movie.current == "b"
}

test is_name {
  "wall-jump.2" => true
  "rápido"      => true
  ""            => false
  "two words"   => false
  "a\nb"        => false
  "\x1b[2J"     => false
}
