// The player's work: named branches, each with the buttons for every frame.
import ./buttons { Buttons }
import ./inputs { Inputs }
import ./machine { max_frames }

// One printable word.
pub type Name = Text where is_name(it)

fn is_name(text: Str) -> Bool {
  text.size > 0 and text.char_list().all(c => not c.is_space() and not c.is_unsafe_to_print())
}

// So a name can end a line of a file.
pub proof fn names_have_no_spaces(name: Name) {
  claim name.size > 0 and every at in 0..name.size { not name[at].is_space() }

  prove every at in 0..name.size { not name[at].is_space() } by { utf8_chars_cut(name, at) }
}

pub type Branches = Map<Name, Inputs>

// Replaces `count` inputs, from the index `start`, with others. Every typed edit is one.
pub data Splice { start: Size, count: Size, inputs: List<Buttons> }

// Fails if it would make a branch of this many frames too long.
pub fn Splice.check_room(self, size: Size) {
  if size - @count + @inputs.size > max_frames { fail Refusal.too_long }
}

// Whether it can be made in a branch of this many frames.
pub spec fn Splice.fits(self, size: Int) -> Bool {
  @start + @count <= size and size - @count + @inputs.size <= max_frames
}

pub type Refusal =
  | no_such_branch(Name)
  | name_is_taken(Name)
  | branch_is_current(Name)
  | not_dropped(Name)
  | unfinished(branch: Name, level: Int)
  | too_long
  | nothing_to_undo

pub Refusal is Shown {
  fn text(self) -> Text {
    match self {
      :no_such_branch(name) => "there's no branch named {name}"
      :name_is_taken(name) => "there's already a branch named {name}"
      :branch_is_current(name) => "switch to another branch before you drop {name}"
      :not_dropped(name) => "no branch named {name} was dropped"
      :unfinished(name, level) => "{name} doesn't finish level {level}"
      :too_long => "the console can't count more than {max_frames.with_commas()} frames"
      :nothing_to_undo => "this branch has no edit to undo"
    }
  }
}

pub type Movie { pub readonly branches: Branches, pub readonly current: Name }
  claim @branches.has(@current)

pub fn Movie.new() -> Movie {
  Movie { branches: Map.of_pairs([("main", Inputs.of([]))]), current: "main" }
}

pub fn Movie.of(take branches: Branches, take current: Name) -> Movie? {
  if branches.has(current) { Movie { branches, current } } else { none }
}

pub fn Movie.inputs(self) -> read Inputs { @branches[@current] }
pub spec fn Movie.frames(self) -> [Buttons] { @inputs().frames() }

// The current branch, without the others.
pub fn Movie.current_alone(self) -> Movie {
  claim result.branches.keys() == [@current] and result.current == @current
  claim result.frames() == @frames()

  var branches = Branches()
  branches[@current] = copy @inputs()
  Movie { branches, current: @current }
}

// Edits the current branch, and returns the splice that undoes that.
pub fn Movie.apply(edit self, splice: Splice) -> Splice {
  require splice.start + splice.count <= @inputs().size
  claim fails == ((old self).inputs().size - splice.count + splice.inputs.size > max_frames)
  claim if fails { identical(self, old self) }
  claim if succeeds { @frames() == spliced((old self).frames(), splice) }
  claim if succeeds {
    result.fits(@frames().size) and spliced(@frames(), result) == (old self).frames()
  }

  claim @current == old @current and keeps_others(old self, self, @current)

  edit inputs = @branches[@current]
  splice.check_room(inputs.size)
  end = splice.start + splice.count
  removed = inputs.between(splice.start, end)
  inputs.replace_range(splice.start, end, splice.inputs)
  Splice { start: splice.start, count: splice.inputs.size, inputs: removed }
}

// Replaces all of the current branch's inputs.
pub fn Movie.set_inputs(edit self, take inputs: Inputs) {
  claim @inputs() == inputs
  claim @current == old @current and keeps_others(old self, self, @current)

  @branches[@current] = inputs
}

// Starts a branch as a copy of the current one, and switches to it.
pub fn Movie.branch(edit self, name: Name) {
  claim fails == (old @branches).has(name)
  claim if fails { identical(self, old self) }
  claim if succeeds { @current == name and @inputs() == (old self).inputs() }
  claim keeps_others(old self, self, name)

  if @branches.has(name) { fail Refusal.name_is_taken(name) }
  @branches[name] = copy @inputs()
  @current = name
}

// Adds a branch after the others, and stays on the current one.
pub fn Movie.add(edit self, name: Name, take inputs: Inputs) {
  proved require not @branches.has(name)
  claim @branches.get(name) == inputs and @branches.keys() == (old @branches).keys() + [name]
  claim @current == old @current and keeps_others(old self, self, name)

  @branches[name] = inputs
}

pub fn Movie.switch(edit self, name: Name) {
  claim fails == not @branches.has(name)
  claim @current == if fails { old @current } else { name }
  claim identical(@branches, old @branches)

  if not @branches.has(name) { fail Refusal.no_such_branch(name) }
  @current = name
}

// Returns the inputs that it had.
pub fn Movie.drop(edit self, name: Name) -> Inputs {
  claim fails == (name == @current or not (old @branches).has(name))
  claim if fails { identical(self, old self) } else { not @branches.has(name) }
  claim if succeeds { (old @branches).get(name) == result }
  claim @current == old @current and keeps_others(old self, self, name)

  if name == @current { fail Refusal.branch_is_current(name) }
  inputs = copy @branches.get(name) else fail Refusal.no_such_branch(name)
  @branches.retain((other, _) => other != name)
  inputs
}

pub data Merge { movie: Movie, renamed: Map<Name, Name> }

// What one of our branches is called afterward.
pub fn Merge.name_of(self, ours: Name) -> Name { @renamed.get(ours) else ours }

// Takes in what another editor has saved, where both started from `base`. If both have changed a
// branch, theirs keeps its name and ours gets a new one.
pub fn Movie.merged(self, base: Branches, theirs: Movie) -> Merge {
  // What either side has changed or added is still there.
  claim every name, inputs in theirs.branches {
    base.get(name) == inputs or result.movie.branches.get(name) == inputs
  }

  claim every name, inputs in @branches {
    base.get(name) == inputs or result.movie.branches.get(result.name_of(name)) == inputs
  }

  // So is a branch that both have alike, as when neither has touched it.
  claim every name, inputs in @branches {
    if theirs.branches.get(name) == inputs { result.movie.branches.get(name) == inputs }
  }

  // None of our branches is gone, no two become one, and we stay on the one that we were on.
  claim every name, _ in @branches { result.movie.branches.has(result.name_of(name)) }
  claim are_new_names(result.renamed, @branches)
  claim result.movie.current == result.name_of(@current)

  var branches = copy theirs.branches, renamed = Map<Name, Name>()

  // A branch that we dropped stays dropped, unless they've worked on it.
  branches.retain((name, inputs) => @branches.has(name) or base.get(name) != inputs)

  for name, ours in @branches {
    invariant are_new_names(renamed, @branches)
    invariant every other, spare in renamed { not _rest.has(other) and branches.has(spare) }
    invariant every other, _ in @branches { _rest.has(other) or branches.has(other) }

    invariant every other, inputs in theirs.branches {
      if _rest.has(other) or @branches.get(other) == inputs { branches.get(other) == inputs }
    }

    invariant every other, inputs in @branches {
      _rest.has(other)
        or base.get(other) == inputs
        or branches.get(renamed.get(other) else other) == inputs
    }

    in_base = base.get(name)
    in_theirs = theirs.branches.get(name)
    if in_theirs is none or in_theirs == in_base {
      branches[name] = ours
    } else if in_base != ours and in_theirs != ours {
      spare = spare_name(name, branches, @branches)
      branches[spare] = ours
      renamed[name] = spare
    }
  }

  current = renamed.get(@current) else @current
  Merge { movie: Movie { branches, current }, renamed }
}

fn spare_name(name: Name, taken: Branches, also_taken: Branches) -> Name {
  claim not taken.has(result) and not also_taken.has(result)

  var number = 2
  loop {
    candidate = Name("{name}-{number}")
    if not taken.has(candidate) and not also_taken.has(candidate) { return candidate }
    number += 1
  }
}

pub spec fn are_new_names(renamed: Map<Name, Name>, ours: Branches) -> Bool {
  every name, spare in renamed {
    not ours.has(spare) and every other, same in renamed { same != spare or other == name }
  }
}

pub spec fn spliced(inputs: [Buttons], splice: Splice) -> [Buttons] {
  inputs[..splice.start] + splice.inputs + inputs[splice.start + splice.count..]
}

// No branch but the named one is added, changed or lost.
pub spec fn keeps_others(before: Movie, after: Movie, name: Name) -> Bool {
  every other: Name {
    other == name or after.branches.get(other) == before.branches.get(other)
  }
}
