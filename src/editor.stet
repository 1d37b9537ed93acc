// A movie that's open for editing. Every change of inputs goes through here, which keeps the
// snapshots in step with the current branch.
import ./buttons { Buttons }
import ./history { History }
import ./lag { Lag }
import ./machine { Machine, fresh }
import ./movie { Movie, Name, Splice }
import ./replay { is_exact }
import ./timeline { Timeline }

pub type Editor {
  pub readonly movie: Movie,
  pub readonly timeline: Timeline,
  length: Size,  // The current branch's, which saves looking that up.
  pub readonly cursor: Size = 0,
  pub readonly changes: Int = 0,  // How many times the movie has been edited.
  undos: Map<Name, History> = Map(),
}
  claim @cursor <= @length and @length == @movie.inputs().size
  claim if is_exact() { @timeline.fits(@movie.frames()) }  // No snapshot is ever stale.
  claim every method {
    @timeline.chain.allowance() == (old self).timeline.chain.allowance()
  }

pub fn Editor.new(take opened: Movie, allowance: Size, slot_size: Size = 1) -> Editor {
  require slot_size > 0
  claim result.timeline.chain.allowance() == allowance

  Editor {
    length: opened.inputs().size,
    movie: opened,
    timeline: Timeline.new(allowance, slot_size),
  }
}

pub fn Editor.last_frame(self) -> Size { @length }

pub fn Editor.move_to(edit self, frame: Size) {
  require frame <= @last_frame()
  claim identical(@movie, old @movie)

  @cursor = frame
}

// Replays, takes snapshots and thins them as it needs to. The cursor stays where it is.
pub fn Editor.machine_at(edit self, frame: Size) -> Machine {
  require frame <= @last_frame()
  claim identical(@movie, old @movie)
  claim if is_exact() {
    result.frame() == frame and result == fresh(@movie.frames(), frame)
  }

  @timeline.machine_at(@movie.inputs(), frame, @cursor)
}

// Which of these frames ignored input.
pub fn Editor.lag_marks(edit self, first: Size, last: Size) -> List<Bool> {
  require first <= last <= @last_frame()
  claim identical(@movie, old @movie)
  claim result.size == last - first + 1
  claim last <= machine.max_frames
  claim if is_exact() {
    every at, mark in result { mark == fresh(@movie.frames(), first + at).ignored_input() }
  }

  @find_lag(first, last).marks(last)
}

// The same, as ranges.
pub fn Editor.find_lag(edit self, first: Size, last: Size) -> Lag {
  require first <= last <= @last_frame()
  claim identical(@movie, old @movie)
  claim result.first == first and if is_exact() { result.matches(@movie.frames(), last) }

  @timeline.find_lag(@movie.inputs(), first, last, @cursor)
}

pub fn Editor.snapshot_frames(edit self) -> List<Size> { @timeline.snapshot_frames() }

// Leaves the cursor on the last frame that it wrote, or else on the one after those it deleted.
pub fn Editor.apply(edit self, splice: Splice) {
  claim if succeeds {
    @movie.frames() == movie.spliced((old @movie).frames(), splice)
  }

  claim movie.keeps_others(old @movie, @movie, old @movie.current)
  claim if is_exact() { discards_just_affected(old self, self) }
  claim timeline.keeps_up_to(old @timeline, @timeline, splice.start)

  undo = @splice(splice)
  @undos.get_or_insert(@movie.current, History.new()).push(undo)
}

// Takes back the current branch's latest edit. Returns false if there's none.
pub fn Editor.undo(edit self) -> Bool {
  claim movie.keeps_others(old @movie, @movie, old @movie.current)
  claim if is_exact() { discards_just_affected(old self, self) }

  latest = @undos.get_or_insert(@movie.current, History.new()).pop() else return false
  _ = @splice(latest)
  true
}

// The splice that `undo` would make.
pub fn Editor.latest_undo(self) -> Splice? { (try @undos.get(@movie.current)).latest() }

fn Editor.splice(edit self, splice: Splice) -> Splice {
  claim if is_exact() { discards_just_affected(old self, self) }

  splice.check_room(@length)  // A splice that's refused mustn't cost any snapshots.
  @timeline.follow_splice(@movie.inputs(), splice)
  undo = @movie.apply(splice)
  @length += splice.inputs.size - splice.count
  @cursor = min(splice.start + max(splice.inputs.size, 1), @length)
  @changes += 1
  undo
}

// The new branch has the same inputs, so every snapshot still holds.
pub fn Editor.branch(edit self, name: Name) {
  claim movie.keeps_others(old @movie, @movie, name)
  claim fails == (old @movie.branches).has(name)
  claim if succeeds {
    @movie.current == name and @movie.frames() == (old @movie).frames()
  }

  claim identical(@timeline, old @timeline)

  @movie.branch(name)
  @changes += 1
}

// To the snapshots, this is just another edit, so those of the branches' shared start are kept.
pub fn Editor.switch(edit self, name: Name) {
  claim fails == not @movie.branches.has(name)
  claim if succeeds { @movie.current == name }
  claim identical(@movie.branches, old @movie.branches)
  claim if is_exact() { discards_just_affected(old self, self) }

  before = copy @movie.inputs()
  @movie.switch(name)
  @timeline.follow_edit(before, @movie.inputs())
  @length = @movie.inputs().size
  @cursor = min(@cursor, @length)
  @changes += 1
}

// Carries on with a movie that was merged with someone else's. The old undos may not fit it.
pub fn Editor.adopt(edit self, take merged: Movie) {
  claim identical(@movie, merged)
  claim if is_exact() { discards_just_affected(old self, self) }

  @timeline.follow_edit(@movie.inputs(), merged.inputs())
  @length = merged.inputs().size
  @cursor = min(@cursor, @length)
  @movie = merged
  @undos.clear()
}

pub fn Editor.drop(edit self, name: Name) {
  claim movie.keeps_others(old @movie, @movie, name)

  @movie.drop(name)
  _ = @undos.swap_remove(name)
  @changes += 1
}

// A snapshot is gone if it could depend on the change of inputs, and is still there if it can't.
pub spec fn discards_just_affected(before: Editor, after: Editor) -> Bool {
  timeline.keeps_just_unaffected(
    before.timeline,
    after.timeline,
    before.movie.frames(),
    after.movie.frames(),
  )
}
