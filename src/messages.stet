// What the command says on standard error, and the exit code for each way that it can fail.
import io
import system

// The ways that a run can fail. Each one holds the message for the user.
pub type Failure = bad_outline(Text) | unusable_file(Text) | write_failed(Text) | clear_failed(Text)

pub fn warn(message: Str) {
  Log.line("ribbons: warning: {system.unquoted_line(message)}")
}

// Prints the message on standard error, with any control characters escaped, and returns the code.
fn report_error(exit_code: u8, message: Str) -> u8 {
  io.report(exit_code, "ribbons: {system.unquoted_line(message)}")
}

pub fn report(failure: Failure) -> u8 {
  match failure {
    :bad_outline(message) => report_error(1, message)
    :unusable_file(message) => report_error(2, message)
    :write_failed(message) => report_error(3, "couldn't write the handout: {message}")
    :clear_failed(message) => report_error(3, "couldn't clear away the old pages: {message}")
  }
}
