// Runs and commands that several files of tests use.

pub const two_branches = "runedit 1\nbranch main\n30 R\nbranch other\n5 A\ncurrent main\n"

pub const small_edits = ["append 1 A", "append 2 L", "delete end", "undo", "undo"]

pub const branch_commands = [
  "switch main", "switch other", "branch third", "drop other", "drop third",
]
