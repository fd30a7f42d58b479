// The command: reads a teacher's outline, and prints the handout.
import cli
import io
import system
import ./columns
import ./handout
import ./lesson
import ./outline
import ./page
import ./ribbons
import ./rows

// Draws several tellings of a story side by side, with ribbons between their parallel episodes.
data Options {
  file: cli.FileOrDash,  // the books and their episodes, or - for standard input
  // highlight this tag, or book and reference, in place of the outline's lesson
  lesson: List<Text>,
  keep_order: Bool,  // put the columns in the order that the books were typed
}

Options is cli.Cli { file as "OUTLINE", lesson as "--lesson NAME" }

// The ways that a run can fail. Each one holds the message for the user.
type Failure = bad_outline(Text) | unusable_file(Text) | write_failed(Text)

fn read_outline(file: Path?) -> outline.Outline {
  input = io.reader_or_stdin(file).read_all() catch e { fail Failure.unusable_file("{e}") }
  outline.parse(input) catch e {
    fail Failure.bad_outline("line {e.line}: {e.problem.message}")
  }
}

fn run(options: Options) {
  typed = read_outline(options.file.path())
  books = if options.keep_order { typed.books } else { columns.arrange(typed.books) }
  names = if options.lesson.is_empty() { typed.lesson } else { options.lesson }
  highlighted = lesson.find(books, names) catch e {
    fail Failure.bad_outline(
      "the lesson \"{e.name}\" isn't a tag, or a book and its reference as typed"
    )
  }

  found = ribbons.find(books)
  output = handout.draw(handout.Handout {
    title: typed.title else "Parallel stories",
    books: books,
    ribbons: found,
    lesson: highlighted,
    chart: page.lay_out(books, rows.assign(books, found)),
  })

  io.with_stdout(add => add(output)) catch e { fail Failure.write_failed("{e}") }
}

// Prints the message on standard error, with any control characters escaped, and returns the code.
fn report_error(exit_code: u8, message: Str) -> u8 {
  io.report(exit_code, "ribbons: {system.unquoted_line(message)}")
}

fn main() -> u8 {
  options = cli.read<Options>("ribbons") catch e { return cli.report(e) }
  run(options) catch failure {
    return match failure {
      :bad_outline(message) => report_error(1, message)
      :unusable_file(message) => report_error(2, message)
      :write_failed(message) => report_error(3, "couldn't write the handout: {message}")
    }
  }

  0
}
