import cli

// Edits a run of the built-in console, frame by frame.
data Options {}

Options is cli.Cli

fn main() -> u8 {
  _ = cli.read<Options>("runedit") catch e { return cli.report(e) }
  0
}
