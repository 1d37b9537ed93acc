import random
import ./memory
import ./plain

fn expect_plain_reads(inputs: [Buttons], start: Size, last: Size) {
  frames = plain.fresh_run(inputs)
  found = between(frames[start], Inputs.of(inputs), last)
  expect found == plain.reads(inputs, frames, start, last)

  // They're laid out from some other frame, so that the lag falls elsewhere.
  before = inputs[..start / 2]
  var console = copy frames[before.size]
  laid = before + lay_out(edit console, found, proof_only(before))
  expect laid == plain.followed_by_reads(before, found)
  expect console == plain.fresh_run(laid)[laid.size]
}

test "reads are collected and laid out as they would be a frame at a time" (seed: u64) {
  set_time_limit(120s)
  var rng = random.new(seed)
  inputs = plain.varied_inputs(edit rng)
  last = rng.below(inputs.size + 1)
  expect_plain_reads(inputs, rng.below(last + 1), last)
}

test "reads that span several pieces are collected and laid out as they would be one at a time" {
  inputs = plain.winning_inputs()[..each(0, 600, 1584)] + plain.busy_inputs(3 * piece_size)
  expect_plain_reads(inputs, 7, inputs.size)
}

test "reads can be laid out up to the last frame that the console can count, and no further" {
  var start = Machine {}
  start.state.store_le32(memory.frame_count, u32(max_frames - 25))
  var (fits, overflows) = (copy start, copy start)
  expect lay_out(edit fits, [1, 2, 4], proof_only([])) == List.filled(23, Buttons(1)) + [2, 4]
  expect fits.frame() == max_frames
  expect lay_out(edit overflows, [1, 2, 4, 8], proof_only([])) fails :too_long
}
