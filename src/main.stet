// runedit FILE [COMMAND...]
//
// Exits with 1 if a command is refused, 2 if an argument or a file can't be used, and 3 if the run
// couldn't be saved or exported.
import cli
import io
import settings
import ./commands
import ./editor { Editor }
import ./exit { Failure }
import ./full_screen
import ./movie_file
import ./playback
import ./script { Script }
import ./storage { RunFile }

// Edits a run of the built-in console, frame by frame. With no commands or export, it fills the
// terminal. For a list of commands, use `help` as one.
data Options {
  file: cli.File,
  commands: List<Text>,
  script: cli.FileOrDash?,  // also run the commands in this file, one on each line
  memory: List<Text>,       // the memory for snapshots, such as 64K (1M by default, 1G at most)
  export: cli.File?,        // after any commands, write just the current branch to this file
}

Options is cli.Cli {
  file as "FILE",
  commands as "COMMAND",
  script as "-s --script SCRIPT",
  memory as "-m --memory SIZE",
  export as "--export OUT"
}

type Allowance = Int where 0 <= it <= 1 << 30

// Only --memory may be repeated, and just the last one counts. It's none if that can't be used.
fn Options.allowance(self) -> Allowance? {
  text = @memory.last() else return default_allowance
  Allowance.of(try settings.SizeBase.binary.parse_size(text))
}

const default_allowance = 1 << 20

fn open(file: cli.File, must_exist: Bool) -> RunFile {
  RunFile.open(file.path(), must_exist) catch e {
    message = match e {
      io.Error(problem) => "{problem}"
      movie_file.Damaged(damage) => "{file}, line {damage.line_number}: {damage.problem.message}"
    }

    fail Failure { exit_code: 2, message }
  }
}

fn read_script(source: cli.FileOrDash) -> Text {
  bytes = io.reader_or_stdin(source.path()).read_all() catch e {
    fail Failure { exit_code: 2, message: "{e}" }
  }

  bytes.into_text() else fail Failure { exit_code: 2, message: "the script isn't UTF-8" }
}

// Runs the commands without showing a frame, and saves only if every one of them works.
fn commit(take file: RunFile, lines: Script) -> RunFile {
  var target = Editor.new(file.movie(), allowance: 0), position = script.Position {}
  while lines.next(edit position) is some(line) {
    _ = commands.perform(edit target, commands.parse(target, line)) catch e {
      fail Failure { exit_code: 1, message: "{line.trim()}: {e.reason}" }
    }
  }

  // An edit that changed nothing is saved too, since an earlier try may not have reached the disk.
  if target.changes > 0 and file.save(edit target, :refuse).problem is some(message) {
    fail Failure { exit_code: 3, message }
  }

  file
}

fn export(file: RunFile, out: cli.File) {
  file.export(out.path()) catch e {
    reason = match e {
      io.Error(problem) => "{problem.reason}"
      movie_file.Damaged(damage) => "line {damage.line_number}: {damage.problem.message}"
      storage.WouldLoseWork(:own_file) =>
        "it's the run's own file, and the rest of it would be lost"
      storage.WouldLoseWork(:several_branches(count)) =>
        "it's a run with {count.with_commas()} branches, which would be lost"
    }

    fail Failure { exit_code: 3, message: "can't export to {out}: {reason}" }
  }
}

// Returns the exit code, unless a failure stops it.
fn run(options: Options, allowance: Allowance) -> u8 {
  // Memory may be set aside after the save, when it's too late to refuse a size.
  claim before full_screen.run(_, size) { size <= 1_073_741_824 }
  claim before playback.print(allowance: size) { size <= 1_073_741_824 }

  // Nothing is exported until every command has worked and been saved.
  claim before export(_, _) { commit returned _ }
  claim if options.export is none { export never called } else { full_screen.run never called }

  // What's exported starts from a run that was really read from the file.
  claim before export(_, _) {
    any io.read(path, _) returned _ { path == options.file.path() }
  }

  text = if options.script is some(source) { read_script(source) } else { "" }
  var file = open(options.file, must_exist: options.export is not none)
  lines = Script { arguments: options.commands, text }
  if lines.arguments.is_empty() and options.script is none and options.export is none {
    full_screen.run(edit file, allowance)
    return 0
  }

  // It prints after the save and the export, so that `| head` can't cut those off.
  timing: playback.Timing = if options.export is none { :alongside_jobs } else { :before_jobs }
  playback.print(lines, file.movie(), allowance, timing, () => {
    committed = commit(file, lines)
    if options.export is some(out) {
      export(committed, out) catch failure { return failure.report() }
    }

    0
  })
}

fn main() -> u8 {
  options = cli.read<Options>("runedit", reject_repeats: true) catch e { return cli.report(e) }
  allowance = options.allowance() else {
    misfit = cli.invalid("runedit", "--memory must be a size, such as 64K, and at most 1G")
    return cli.report(misfit)
  }

  run(options, allowance) catch failure { failure.report() }
}
