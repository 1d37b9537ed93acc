// Why the program ends early.
import io
import system

pub data Failure { exit_code: u8, message: Text }

// Prints the message, and returns the exit code.
pub fn Failure.report(self) -> u8 {
  io.report(@exit_code, "runedit: {system.unquoted_line(@message)}")
}
