import ./memory
import ./plain

type Frame = Int where 0 <= it <= 12
type Step = add(Frame, filler: u8, length: u8) | seek(Frame) | discard_after(Frame) | retain(u16)

fn snapshot(frame: Frame, filler: u8, length: u8) -> Machine {
  var made = Machine {}
  made.state[..Int(length) * 7].fill(filler)
  made.state.store_le32(memory.frame_count, u32(frame))
  made
}

// What the model's snapshots would take as links, worked out byte by byte.
fn room_for(model: [Machine]) -> Int {
  var total = 0
  for index in 1..model.size {
    total += 2
    for group in 0..memory.size / 8 {
      var differing = 0
      for at in 8 * group..8 * group + 8 {
        if model[index - 1].state[at] != model[index].state[at] { differing += 1 }
      }

      if differing > 0 { total += 2 + differing }
    }
  }

  total
}

test "a chain agrees with a plain list of whole snapshots" (steps: List<Step>) {
  allowance = each(0, 40, 700, 40_000)
  var chain = Chain.new(allowance), model: List<Machine> = [Machine {}]
  for step in steps {
    match step {
      :add(frame, filler, length) => {
        added = snapshot(frame, filler, length)
        var grown = copy model
        if not model.any(kept => kept.frame() == frame) { grown.push(added) }
        grown.sort_by(kept => kept.frame())
        has_room = room_for(grown) <= allowance
        expect chain.add(added) == has_room
        if has_room { model = grown }
      }
      :seek(frame) => {
        chain.seek(frame)
        expect model.last_where(kept => kept.frame() <= frame) == chain.current
      }
      :discard_after(frame) => {
        chain.discard_after(frame)
        model.retain(kept => kept.frame() <= frame)
      }
      :retain(bits) => {
        chain.retain(frame => ((bits >> frame) & 1) == 1)
        model.retain(kept => kept.frame() == 0 or ((bits >> kept.frame()) & 1) == 1)
      }
    }

    expect chain.count() == model.size - 1 and chain.used() == room_for(model)
  }

  expect chain.frames() == model[1..].map(kept => kept.frame())
  for kept in reverse model {
    chain.seek(kept.frame())
    expect chain.current == kept
  }
}

test "a chain that's full to its last byte can be walked and thinned" {
  snapshots = [snapshot(1, 5, 3), snapshot(2, 6, 1), snapshot(3, 7, 2)]
  var chain = Chain.new(room_for([Machine {}] + snapshots))
  for index in [2, 0, 1] { expect chain.add(snapshots[index]) }
  expect chain.used() == chain.allowance() and not chain.add(snapshot(4, 7, 2))
  expect chain.frames() == [1, 2, 3]
  chain.retain(frame => frame != 2)
  expect chain.current == snapshots[2]
  chain.seek(2)
  expect chain.current == snapshots[0]
}

test "looking back finds the latest snapshot that passes the test, up to the current one" {
  frames = plain.fresh_run(plain.busy_inputs(60))
  var chain = Chain.new(1 << 16)
  for number in 10..=60 by 10 { expect chain.add(frames[number]) }
  chain.seek(45)
  (limit, found) = each((60, 40), (40, 40), (39, 30), (10, 10), (9, 0), (-1, 0))
  expect chain.look_back(kept => kept.frame() <= limit) == frames[found]
}
