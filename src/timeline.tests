import ./plain { busy_inputs, fresh_run, with_slots }

test deserves_snapshot {
  101, 104, 4   => true
  101, 105, 4   => false
  102, 109, 4   => true
  102, 110, 4   => false
  128, 0, 4     => true
  1024, 1024, 0 => false
}

test "no frame that deserves a snapshot is passed over" (frame: u16, cursor: u16, extra: u8) {
  density = 1 + each(0, Int(extra))
  later = List.filled_by(300, index => Int(frame) + 1 + index)
  expect next_deserving(frame, Int(frame) + 301, cursor, density)
    == later.first_where(next => deserves_snapshot(next, cursor, density))
}

fn visited(inputs: [Buttons], allowance: Size) -> Timeline {
  var timeline = Timeline.new(allowance)
  _ = timeline.machine_at(Inputs.of(inputs), inputs.size, inputs.size)
  timeline
}

test "any frame is that of a fresh run, in any order and with any allowance" (
  seed: u64,
  frames: List<u8>,
) {
  set_time_limit(120s)
  inputs = busy_inputs(255, seed)
  (fresh, packed) = (fresh_run(inputs), Inputs.of(inputs))
  var timeline = Timeline.new(each(0, 1500, 3000, 1 << 20), with_slots(each(1, 32)))
  for frame in frames {
    expect timeline.machine_at(packed, frame, frame) == fresh[frame]
  }
}

test "snapshots are dense near the cursor, and sparse far from it" {
  inputs = busy_inputs(20_000)
  var timeline = visited(inputs, 32 << 10)
  frames = timeline.snapshot_frames()
  expect frames.last_items(32) == List.filled_by(32, index => 19_969 + index)
  for index in 1..frames.size {
    expect frames[index] - frames[index - 1] <= max((20_000 - frames[index - 1]) / 8, 1)
  }

  expect frames.count(frame => frame < 10_000) <= 16
}

test "with wide slots, snapshots still thin out, and each is at the end of a turn" {
  inputs = Inputs.of(busy_inputs(20_000))
  var timeline = Timeline.new(16 << 10, with_slots(64))
  _ = timeline.machine_at(inputs, 20_000, 20_000)
  frames = timeline.snapshot_frames()
  expect frames.last_items(15).map(frame => frame / 64) == List.filled_by(15, index => 298 + index)
  expect frames.count(frame => frame < 10_000) <= 9
  for frame in frames {
    expect replay.is_between_turns(timeline.machine_at(inputs, frame, 20_000))
  }
}

test "walking back through a long run costs a few frames a step, despite thinning" {
  inputs = busy_inputs(6000)
  (fresh, packed) = (fresh_run(inputs), Inputs.of(inputs))
  var timeline = visited(inputs, 16 << 10)
  for frame in reverse 0..6000 {
    expect timeline.machine_at(packed, frame, frame) == fresh[frame]
  }

  expect timeline.frames_played - 6000 <= 4 * 6000
}

test "listing far from the cursor leaves the frames near it quick" {
  inputs = Inputs.of(busy_inputs(40_000))
  slot_size = each(1, 64)
  var timeline = Timeline.new(16 << 10, with_slots(slot_size))
  _ = timeline.machine_at(inputs, 20_000, 20_000)
  for first in 0..39_000 by 50 { _ = timeline.find_lag(inputs, first, first + 60, 20_000) }
  played = timeline.frames_played
  _ = timeline.machine_at(inputs, 19_999, 20_000)
  expect timeline.frames_played - played < 2 * slot_size
}

// The last snapshot that's left, of one for each frame.
fn last_kept(before: [Buttons], after: [Buttons]) -> Int {
  var timeline = visited(before, 1 << 20)
  timeline.follow_edit(Inputs.of(before), Inputs.of(after))
  kept = timeline.chain.count()
  expect timeline.snapshot_frames() == List.filled_by(kept, index => index + 1)
  expect timeline.machine_at(Inputs.of(after), after.size, 0) == fresh_run(after)[after.size]
  kept
}

fn idle(count: Size, pressed_on: [Int] = []) -> List<Buttons> {
  List.filled_by(count, index => if pressed_on.has(index + 1) { 16 } else { 0 })
}

// The first 22 frames ignore input.
test "an edit discards only the snapshots that could depend on it" {
  expect last_kept(idle(60), idle(60, [40])) == 39
  expect last_kept(idle(60), idle(60, [23])) == 22
  expect last_kept(idle(60), idle(60, [60])) == 59
  expect last_kept(idle(60), idle(60)) == 60
  expect last_kept(idle(60), idle(70, [61])) == 60
  expect last_kept(idle(60), idle(50)) == 50
  expect last_kept(idle(60), idle(0)) == 0
  expect last_kept(idle(60), idle(60, [1, 9, 22])) == 60
  expect last_kept(idle(60), idle(60, [1, 9, 22, 30])) == 29
  expect last_kept(idle(60), idle(10, [10])) == 10
}
