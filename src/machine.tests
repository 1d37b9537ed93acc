// Plays each set of buttons for so many frames, from power-on.
fn after(script: [(Int, Str)]) -> Machine {
  var console = Machine {}
  for (frames, name) in script {
    for _ in 0..frames { console.play(buttons.parse(name) else panic("bad buttons")) }
  }

  console
}

fn watched(script: [(Int, Str)]) -> game.Watch { game.watch(after(script).state) }

const loaded = (30, "-")

// Loading takes 8 cycles for each of 960 tiles, which is over 21 frames.
test "frames ignore input until the level has loaded" {
  expect after([(22, "-")]).ignored_input() and after([(22, "-")]).lag_count() == 22
  expect not after([(23, "-")]).ignored_input() and after([(90, "-")]).lag_count() == 22
  expect after([(22, "RAB")]) == after([(22, "-")])
  expect after([(90, "-")]).frame() == 90
}

test "the hero walks, runs, and stops at the level's edge" {
  expect watched([loaded]).x == 160 and watched([loaded]).y == 512
  expect watched([loaded, (20, "R")]).speed_x == 8
  expect watched([loaded, (20, "RB")]).speed_x == 14
  expect watched([loaded, (20, "RB"), (14, "LR")]).speed_x == 0
  expect watched([loaded, (60, "L")]).x == 24
}

test "a jump goes higher while A is held, and needs a fresh press" {
  expect watched([loaded, (10, "A")]).y < watched([loaded, (1, "A"), (9, "-")]).y < 512
  expect watched([loaded, (10, "A"), (9, "D")]).y > watched([loaded, (10, "A"), (9, "-")]).y
  expect watched([loaded, (each(45..50), "A")]).y == 512
}

test "running into an enemy starts the level again" {
  dead = after([loaded, (55, "RB")])
  expect game.watch(dead.state).deaths == 1 and dead.ignored_input()
  expect watched([loaded, (55, "RB"), loaded]).x == 160
}

test "a jump beeps over the tune" {
  expect sound.describe(after([loaded, (1, "A")]).state) == "music E4 11, effect C5 14, noise -"
}
