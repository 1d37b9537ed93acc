import random
import ./game
import ./inputs { Inputs }
import ./plain

fn ours_and_theirs(ours: [Buttons], theirs: [Buttons]) -> Movie {
  branches: movie.Branches =
    Map.of_pairs([("ours", Inputs.of(ours)), ("theirs", Inputs.of(theirs))])
  Movie.of(branches, "ours") else panic("it has that branch")
}

// The inputs after a graft, and its door.
fn grafted(ours: [Buttons], level: Int, theirs: [Buttons]) -> (List<Buttons>, Size) {
  var both = ours_and_theirs(ours, theirs)
  made = Graft.of(both, level, "theirs")
  _ = both.apply(made.splice)
  (both.inputs().list(), made.door)
}

// A graft as README.md words it, a frame at a time.
fn plain_graft(ours: [Buttons], level: Int, theirs: [Buttons]) -> List<Buttons> {
  (our_frames, their_frames) = (plain.fresh_run(ours), plain.fresh_run(theirs))
  our_doors = [Size(0)] + plain.doors(our_frames)
  their_doors = [Size(0)] + plain.doors(their_frames)
  start = our_doors.get(level - 1) else fail Refusal.unfinished("ours", level - 1)
  last = their_doors.get(level) else fail Refusal.unfinished("theirs", level)
  var wanted = plain.reads(theirs, their_frames, their_doors[level - 1], last)
  if our_doors.get(level) is some(frame) {
    wanted.append(plain.reads(ours, our_frames, frame, ours.size))
  }

  plain.followed_by_reads(ours[..start], wanted)
}

test "a graft is made or refused as it would be a frame at a time, and knows its door" (seed: u64) {
  set_time_limit(120s)
  var rng = random.new(seed)
  (ours, theirs) = (plain.varied_inputs(edit rng), plain.varied_inputs(edit rng))
  level = 1 + rng.below(3)
  expected = plain_graft(ours, level, theirs) catch refusal {
    _ = grafted(ours, level, theirs) catch actual {
      expect actual == refusal
      return
    }

    panic("it should have been refused")
  }

  expect grafted(ours, level, theirs)
    == (expected, plain.doors(plain.fresh_run(expected))[level - 1])
}

// The hero before each turn in a level, with the coins and deaths since the level began. The door
// adds one more.
fn path(inputs: [Buttons], level: Int) -> List<game.Watch> {
  frames = plain.fresh_run(inputs)
  var found = List<game.Watch>()
  for number in 1..frames.size {
    (was, now) = (game.watch(frames[number - 1].state), game.watch(frames[number].state))
    if was.level != level or frames[number].ignored_input() { continue }
    found.push(was)
    if now.level > level {
      found.push(game.Watch { ..was, level: now.level, coins: now.coins })
    }
  }

  first = copy found.first() else return []
  found.map(seen => game.Watch {
    ..seen,
    coins: seen.coins - first.coins,
    deaths: seen.deaths - first.deaths,
    finish_frame: none,
  })
}

fn wins(inputs: [Buttons]) -> Bool {
  game.watch(plain.fresh_run(inputs)[inputs.size].state).finish_frame is not none
}

fn expect_same_play(ours: [Buttons], level: Int, theirs: [Buttons], after: [Buttons]) {
  for number in 1..=4 {
    expect path(after, number) == path(if number == level { theirs } else { ours }, number)
  }

  expect wins(after) or not wins(ours)
}

test "a grafted level plays as on the other branch, and the others play as before" (seed: u64) {
  set_time_limit(120s)
  var rng = random.new(seed)
  (ours, theirs) = (plain.varied_inputs(edit rng), plain.varied_inputs(edit rng))
  level = 1 + rng.below(3)
  (after, _) = grafted(ours, level, theirs) catch _ { return }
  expect_same_play(ours, level, theirs, after)
}

// The tune's clock decides where the lag falls, and a level inherits it and the last buttons read.
test "a graft plays the same at each beat of the tune, and whatever is held at the door" {
  set_time_limit(120s)
  ours = plain.winning_inputs()
  var theirs = ours[..22] + List.filled(each(0..8), Buttons(0)) + ours[22..441]
  theirs[theirs.size - 1] |= each(0, 16)
  (after, _) = grafted(ours, 1, theirs)
  expect_same_play(ours, 1, theirs, after)
  expect wins(after)
}
