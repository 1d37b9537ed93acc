// A movie that's open for editing. Every change of inputs goes through here, which keeps the
// snapshots in step with the current branch.
import ./buttons { Buttons }
import ./door
import ./history { History, Undo }
import ./inputs { Inputs }
import ./lag { Lag }
import ./machine { Machine, fresh }
import ./movie { Merge, Movie, Name, Splice, spliced }
import ./replay { is_exact }
import ./search { counts_up }
import ./timeline { Policy, Timeline }

pub type Editor {
  pub readonly movie: Movie,
  pub readonly timeline: Timeline,
  length: Size,  // The current branch's, which saves looking that up.
  pub readonly cursor: Size = 0,
  pub readonly changes: Int = 0,  // How many times the movie has been edited.
  undos: Map<Name, History> = Map(),
  dropped: Map<Name, Dropped> = Map(),  // The latest under each name.
}
  claim @cursor <= @length and @length == @movie.inputs().size
  claim if is_exact() { @timeline.fits(@movie.frames()) }  // No snapshot is ever stale.

  // Each history belongs to a branch, and can be undone all the way.
  claim every name, history in @undos {
    @movie.branches.get(name) is some(inputs) and can_rewind(inputs.frames(), history.undos)
  }

  claim every method except [apply, undo, branch, adopt, adopt_merge, drop, restore] {
    identical(@movie.branches, old @movie.branches) and identical(@undos, old @undos)
  }

  claim every method except [drop, restore] { identical(@dropped, old @dropped) }

  // Every edit is counted, since that's how the program knows to save it.
  claim every method except [adopt, adopt_merge] {
    @changes > old @changes or identical(@movie, old @movie)
  }
  claim every method { @changes >= old @changes }
  claim every method {
    if fails { identical(self, old self) }
  }
  claim every method { @allowance() == (old self).allowance() }

type Dropped { inputs: Inputs, history: History }
  claim can_rewind(@inputs.frames(), @history.undos)

pub fn Editor.new(take opened: Movie, allowance: Size, policy: Policy = Policy {}) -> Editor {
  claim result.allowance() == allowance and identical(result.movie, opened)
  claim every name: Name {
    result.past(name).is_empty() and result.restorable(name).is_empty()
  }

  Editor { length: opened.inputs().size, movie: opened, timeline: Timeline.new(allowance, policy) }
}

pub fn Editor.last_frame(self) -> Size { @length }
pub fn Editor.allowance(self) -> Size { @timeline.chain.allowance() }

// The earlier versions of a branch that undoing would bring back, with the latest last.
pub spec fn Editor.past(self, name: Name) -> [List<Buttons>] {
  inputs = @movie.branches.get(name) else return []
  history = @undos.get(name) else return []
  rewound(inputs.frames(), history.undos)
}

// Those, and then the inputs that it has now. It's empty if there's no such branch.
pub spec fn Editor.versions(self, name: Name) -> [List<Buttons>] {
  inputs = @movie.branches.get(name) else return []
  @past(name) + [inputs.frames()]
}

// The same for the branch that's kept from a drop under this name.
pub spec fn Editor.restorable(self, name: Name) -> [List<Buttons>] {
  kept = @dropped.get(name) else return []
  rewound(kept.inputs.frames(), kept.history.undos) + [kept.inputs.frames()]
}

pub fn Editor.move_to(edit self, frame: Size) {
  require frame <= @last_frame()
  claim identical(@movie, old @movie)

  @cursor = frame
}

// Replays, takes snapshots and thins them as it needs to. The cursor stays where it is.
pub fn Editor.machine_at(edit self, frame: Size) -> Machine {
  require frame <= @last_frame()
  claim identical(@movie, old @movie)
  claim if is_exact() {
    result.frame() == frame and result == fresh(@movie.frames(), frame)
  }

  @timeline.machine_at(@movie.inputs(), frame, @cursor)
}

// Which of these frames ignored input.
pub fn Editor.lag_marks(edit self, first: Size, last: Size) -> List<Bool> {
  require first <= last <= @last_frame()
  claim identical(@movie, old @movie)
  claim result.size == last - first + 1
  claim last <= machine.max_frames
  claim if is_exact() {
    every at, mark in result { mark == fresh(@movie.frames(), first + at).ignored_input() }
  }

  @find_lag(first, last).marks(last)
}

// The same, as ranges.
pub fn Editor.find_lag(edit self, first: Size, last: Size) -> Lag {
  require first <= last <= @last_frame()
  claim identical(@movie, old @movie)
  claim result.first == first and if is_exact() { result.matches(@movie.frames(), last) }

  @timeline.find_lag(@movie.inputs(), first, last, @cursor)
}

// The frame of this level's door. It's none if the current branch doesn't finish the level.
// It starts from a snapshot, so that a door near the cursor is found at once in a long run.
pub fn Editor.door(self, level: Int) -> Size? {
  claim if is_exact() and counts_up() {
    if result is some(frame) {
      door.is_door(@movie.frames(), level, frame)
    } else {
      door.is_unfinished(@movie.frames(), level)
    }
  }

  from = @timeline.chain.look_back(kept => search.level_of(kept) <= level)
  door.find(@movie.inputs(), level, from)?.frame()
}

pub fn Editor.snapshot_frames(edit self) -> List<Size> { @timeline.snapshot_frames() }

// Leaves the cursor on the last frame that it wrote, or else on the one after those it deleted.
pub fn Editor.apply(edit self, splice: Splice) {
  claim fails == (old @length - splice.count + splice.inputs.size > machine.max_frames)
  claim if succeeds { @movie.frames() == spliced((old @movie).frames(), splice) }
  claim if succeeds { is_one_edit_after(old self, self) }
  claim @movie.current == old @movie.current and keeps_others(old self, self, @movie.current)
  claim if is_exact() { discards_just_affected(old self, self) }
  claim timeline.keeps_up_to(old @timeline, @timeline, splice.start)

  undo = splice_both(edit @movie, edit @timeline, splice)
  @undos.get_or_insert(@movie.current, History.new()).push(:splice(undo))
  (@length, @cursor) = length_and_cursor_after(splice, @length)
  @changes += 1
}

// Takes back the current branch's latest edit. Returns false if there's none.
pub fn Editor.undo(edit self) -> Bool {
  claim succeeds and result == not (old self).past(@movie.current).is_empty()
  claim if succeeds {
    if result { is_one_edit_after(self, old self) } else { identical(self, old self) }
  }

  claim @movie.current == old @movie.current and keeps_others(old self, self, @movie.current)
  claim if is_exact() { discards_just_affected(old self, self) }

  // A script's jobs make this splice in place of the undo.
  claim if (old self).latest_undo() is some(:splice(splice)) {
    @movie.frames() == spliced((old @movie).frames(), splice)
  }

  edit history = @undos.get(@movie.current) else return false
  latest = history.pop() else return false
  match latest {
    :splice(splice) => {
      _ = splice_both(edit @movie, edit @timeline, splice)
      (@length, @cursor) = length_and_cursor_after(splice, @length)
    }
    :version(whole) => {
      follow_inputs(edit @timeline, edit @length, edit @cursor, @movie.inputs(), whole)
      @movie.set_inputs(whole)
    }
  }

  @changes += 1
  true
}

// What `undo` would do.
pub fn Editor.latest_undo(self) -> Undo? { (try @undos.get(@movie.current)).latest() }

// Returns the splice that undoes it. This can't be a method, since the history is then out of step.
inline fn splice_both(edit edited: Movie, edit snapshots: Timeline, splice: Splice) -> Splice {
  proved require if is_exact() { snapshots.fits(edited.frames()) }

  before = edited.inputs()
  splice.check_room(before.size)  // A splice that's refused mustn't cost any snapshots.
  snapshots.follow_splice(before, splice)
  edited.apply(splice)
}

fn length_and_cursor_after(splice: Splice, length: Size) -> (Size, Size) {
  new_length = length - splice.count + splice.inputs.size
  (new_length, min(splice.start + max(splice.inputs.size, 1), new_length))
}

// For when the current inputs are replaced whole. The cursor stays, unless they're too short for
// it. This can't be a method either, since the movie is out of step until the caller is done.
inline fn follow_inputs(
  edit snapshots: Timeline,
  edit length: Size,
  edit cursor: Size,
  before: Inputs,
  after: Inputs,
) {
  proved require if is_exact() { snapshots.fits(before.frames()) }

  snapshots.follow_edit(before, after)
  length = after.size
  cursor = min(cursor, length)
}

// The new branch has the same inputs, so every snapshot still holds.
pub fn Editor.branch(edit self, name: Name) {
  claim keeps_others(old self, self, name)
  claim fails == (old @movie.branches).has(name)
  claim if succeeds {
    @movie.current == name and @movie.frames() == (old @movie).frames() and @past(name).is_empty()
  }

  claim identical(@timeline, old @timeline)

  @movie.branch(name)
  @changes += 1
}

// To the snapshots, this is just another edit, so those of the branches' shared start are kept.
pub fn Editor.switch(edit self, name: Name) {
  claim fails == not @movie.branches.has(name)
  claim if succeeds { @movie.current == name }
  claim identical(@movie.branches, old @movie.branches)
  claim if is_exact() { discards_just_affected(old self, self) }

  before = copy @movie.inputs()
  @movie.switch(name)
  follow_inputs(edit @timeline, edit @length, edit @cursor, before, @movie.inputs())
  @changes += 1
}

// Carries on with another movie, which has no edits to undo.
pub fn Editor.adopt(edit self, take other: Movie) {
  claim identical(@movie, other) and every name: Name { @past(name).is_empty() }
  claim if is_exact() { discards_just_affected(old self, self) }

  follow_inputs(edit @timeline, edit @length, edit @cursor, @movie.inputs(), other.inputs())
  @movie = other
  @undos.clear()
}

// What taking on a merge did: the movie that it found, and the branches whose inputs it replaced.
// A branch that was only renamed isn't one of those.
pub data Merged { before: Movie, replaced: List<Name> }

// The two as one merge.
pub fn Merged.followed_by(self, later: Merged) -> Merged {
  names = @before.branches.keys()
  Merged {
    before: @before,
    replaced: names.filter(name => @replaced.has(name) or later.replaced.has(name)),
  }
}

// Carries on with a merge of this movie. Each undo history follows its branch, and a branch whose
// inputs are replaced has had one more edit.
pub fn Editor.adopt_merge(edit self, merge: Merge) -> Merged {
  proved require movie.are_new_names(merge.renamed, @movie.branches)
  proved require every name, _ in @movie.branches { merge.movie.branches.has(merge.name_of(name)) }
  claim @movie == merge.movie and identical(result.before, old @movie)

  // Every branch is still there with its past, or else one undo brings it back with its past.
  claim every name, inputs in old @movie.branches {
    if @movie.branches.get(merge.name_of(name)) == inputs {
      @past(merge.name_of(name)) == (old self).past(name)
    } else {
      @past(merge.name_of(name)) == (old self).versions(name)
    }
  }

  claim if is_exact() { discards_just_affected(old self, self) }

  var undos = Map<Name, History>(), merged = Merged { before: @movie, replaced: [] }
  for name, ours in @movie.branches {
    kept = merge.name_of(name)
    var history = copy @undos.get(name) else History.new()
    if merge.movie.branches[kept] != ours {
      history.push(:version(ours))
      merged.replaced.push(name)
    }

    undos[kept] = history
  }

  @adopt(merge.movie)
  @undos = undos
  merged
}

pub fn Editor.drop(edit self, name: Name) {
  claim fails == (name == @movie.current or not (old @movie.branches).has(name))
  claim if succeeds {
    not @movie.branches.has(name) and @restorable(name) == (old self).versions(name)
  }

  claim every other: Name {
    other == name or @restorable(other) == (old self).restorable(other)
  }

  claim @movie.current == old @movie.current and keeps_others(old self, self, name)
  claim identical(@timeline, old @timeline)

  inputs = @movie.drop(name)
  @dropped[name] = Dropped { inputs, history: @undos.swap_remove(name) else History.new() }
  @changes += 1
}

// Brings back the branch that was last dropped under this name, with its undo history.
pub fn Editor.restore(edit self, name: Name) {
  claim fails == ((old @movie.branches).has(name) or (old self).restorable(name).is_empty())
  claim if succeeds { @versions(name) == (old self).restorable(name) }
  claim if succeeds {
    @movie.branches.keys() == (old @movie.branches).keys() + [name]
  }

  claim every other: Name {
    other == name or @restorable(other) == (old self).restorable(other)
  }

  claim @movie.current == old @movie.current and keeps_others(old self, self, name)
  claim @cursor == old @cursor and identical(@timeline, old @timeline)

  if @movie.branches.has(name) { fail movie.Refusal.name_is_taken(name) }
  kept = @dropped.swap_remove(name) else fail movie.Refusal.not_dropped(name)
  @movie.add(name, kept.inputs)
  @undos[name] = kept.history
  @changes += 1
}

// A snapshot is gone if it could depend on the change of inputs, and is still there if it can't.
pub spec fn discards_just_affected(before: Editor, after: Editor) -> Bool {
  timeline.keeps_just_unaffected(
    before.timeline,
    after.timeline,
    before.movie.frames(),
    after.movie.frames(),
  )
}

// No branch but the named one is changed, and nor is what undoing there would bring back.
pub spec fn keeps_others(before: Editor, after: Editor, name: Name) -> Bool {
  movie.keeps_others(before.movie, after.movie, name)
    and every other: Name { other == name or after.past(other) == before.past(other) }
}

// The current branch's past has one more version in `later`, which is its inputs in `earlier`.
pub spec fn is_one_edit_after(earlier: Editor, later: Editor) -> Bool {
  name = earlier.movie.current
  later.past(name) == earlier.past(name) + [earlier.movie.frames()]
}

// The versions that these undos lead back through, if they're made from last to first.
spec fn rewound(frames: [Buttons], undos: [Undo]) -> [List<Buttons>] {
  decreases undos.size

  latest = undos.last() else return []
  if latest is :splice(splice) and not splice.fits(frames.size) { return [] }
  earlier = match latest {
    :splice(splice) => spliced(frames, splice)
    :version(whole) => whole.frames()
  }

  rewound(earlier, undos[..undos.size - 1]) + [earlier]
}

spec fn can_rewind(frames: [Buttons], undos: [Undo]) -> Bool {
  rewound(frames, undos).size == undos.size
}
