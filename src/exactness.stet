// What the proofs assume of the translated game, in a form that tests can run.
part of replay

// The proofs stop here. This says that `step` agrees with the processor, at any frame of any run.
// It's only tested, so it's the condition of every claim about a fresh run.
pub spec fn is_exact() -> Bool {
  opaque

  every run: List<Buttons> {
    every start in 0..min(run.size, max_frames) {
      every end in start + 1..min(run.size, max_frames) + 1 {
        every wanted in 1..end - start + 1 {
          is_exact_step(fresh(run, start), run[start..end], wanted)
        }
      }
    }
  }
}

spec fn is_exact_step(console: Machine, inputs: [Buttons], wanted: Size) -> Bool {
  if stepped(console, inputs, wanted) returns made { processor_agrees(console, inputs, made) }
}

proof fn exact_step_of(run: [Buttons], start: Size, end: Size, wanted: Size) {
  require is_exact(), 0 < wanted <= end - start, end <= run.size <= max_frames
  claim is_exact_step(fresh(run, start), run[start..end], wanted)
}

// The console after a step, and how many of its last frames ignored input.
data Step { console: Machine, lag: Int }

fn stepped(console: Machine, inputs: [Buttons], wanted: Size) -> Step {
  var next = copy console
  lag = step(edit next, inputs, wanted)
  Step { console: next, lag }
}

// Whether the processor gets to the same state with these inputs, and lags in the same frames.
fn processor_agrees(console: Machine, inputs: [Buttons], made: Step) -> Bool {
  claim never panics
  claim terminates
  claim every run: List<Buttons> {
    if result and is_next(console, inputs, run) {
      is_step_of(run, console.frame(), made.console, made.lag)
    }
  }

  claim if result {
    console.frame() < made.console.frame() <= console.frame() + inputs.size
  }

  (start, end) = (console.frame(), made.console.frame())
  if not (0 <= made.lag <= end - start and start < end <= start + inputs.size) { return false }
  var slow = copy console
  for frame in start..end {
    invariant slow.frame() == frame
    invariant every run: List<Buttons> {
      if is_next(console, inputs, run) {
        is_fresh(slow, run)
          and every done in start + 1..frame + 1 { lags(run, done) == (done > end - made.lag) }
      }
    }

    slow = slow.played(inputs[frame - start])
    if slow.ignored_input() != (slow.frame() > end - made.lag) { return false }
  }

  slow == made.console
}

// Whether the console is partway through a fresh run, in which these inputs come next.
pub spec fn is_next(console: Machine, inputs: [Buttons], run: [Buttons]) -> Bool {
  end = console.frame() + inputs.size
  end <= run.size <= max_frames and is_fresh(console, run) and run[console.frame()..end] == inputs
}

pub spec fn is_step_of(run: [Buttons], start: Int, after: Machine, lag: Int) -> Bool {
  end = after.frame()
  is_fresh(after, run)
    and 0 <= lag <= end - start
    and every frame in start + 1..end + 1 { lags(run, frame) == (frame > end - lag) }
}
