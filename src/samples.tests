// Runs, editors and commands that several files of tests use.
import ./buttons { Buttons }
import ./editor { Editor }
import ./movie { Movie, Splice }
import ./plain
import ./timeline { Policy }

// Its only branch is main.
pub fn movie_with(inputs: [Buttons]) -> Movie {
  var made = Movie.new()
  _ = made.apply(Splice { start: 0, count: 0, inputs })
  made
}

// The inputs are its one edit so far, which leaves the cursor on the last of them.
pub fn editor_with(
  inputs: [Buttons],
  allowance: Size = 1 << 16,
  policy: Policy = Policy {},
) -> Editor {
  var made = Editor.new(Movie.new(), allowance, policy)
  made.apply(Splice { start: 0, count: 0, inputs })
  made
}

// It holds RB in every frame.
pub fn running(frames: Size) -> Editor { editor_with(List.filled(frames, Buttons(34)), 1 << 20) }

pub fn winning() -> Editor { editor_with(plain.winning_inputs()) }

pub const two_branches = "runedit 1\nbranch main\n30 R\nbranch other\n5 A\ncurrent main\n"

pub const small_edits = ["append 1 A", "append 2 L", "delete end", "undo", "undo"]

pub const branch_commands = [
  "switch main", "switch other", "branch third", "drop other", "drop third",
]
