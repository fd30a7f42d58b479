// The command: reads a teacher's outline, and prints or saves the handout.
import cli
import io
import system
import ./columns
import ./handout
import ./lesson
import ./outline
import ./page
import ./ribbons
import ./rows
import ./story

// Draws several tellings of a story side by side, with ribbons between their parallel episodes.
data Options {
  file: cli.FileOrDash,  // the books and their episodes, or - for standard input
  out: cli.File?,        // save the SVG here, in place of printing it
  // highlight this tag, or book and reference, in place of the outline's lesson
  lesson: List<Text>,
  keep_order: Bool,  // put the columns in the order that the books were typed
}

Options is cli.Cli {
  file as "OUTLINE", out as "-o --out FILE", lesson as "--lesson NAME"
}

// The ways that a run can fail. Each one holds the message for the user.
type Failure = bad_outline(Text) | unusable_file(Text) | write_failed(Text)

fn run(options: Options) {
  // Nothing is written until the handout is ready, and the output is known not to be the outline.
  claim before io.save_or_print(_, _) { draw returned _ and would_replace returned false }
  claim never uses files except [files.read, io.save_or_print]

  input = io.reader_or_stdin(options.file.path()).read_all() catch e {
    fail Failure.unusable_file("{e}")
  }

  typed = outline.parse(input) catch e {
    fail Failure.bad_outline("line {e.line}: {e.problem.message}")
  }

  for (tag, book) in story.lone_tags(typed.books) {
    warning = "only {book} has the tag \"{tag}\", so it joins nothing"
    Log.line("ribbons: warning: {system.unquoted_line(warning)}")
  }

  svg = draw(typed, options)
  out = options.out?.path()
  is_outline = would_replace(out, input) catch e { fail Failure.write_failed("{e}") }
  if is_outline {
    fail Failure.unusable_file("--out names the outline, so choose another file")
  }

  io.save_or_print(out, add => add(svg)) catch e { fail Failure.write_failed("{e}") }
}

fn draw(typed: outline.Outline, options: Options) -> Text {
  books = if options.keep_order { typed.books } else { columns.arrange(typed.books) }
  names = if options.lesson.is_empty() { typed.lesson } else { options.lesson }
  highlighted = lesson.find(books, names) catch e {
    fail Failure.bad_outline(
      "the lesson \"{e.name}\" isn't a tag, or a book and its reference as typed"
    )
  }

  found = ribbons.find(books)
  handout.draw(handout.Handout {
    title: typed.title else "Parallel stories",
    books,
    ribbons: found,
    lesson: highlighted,
    chart: page.lay_out(books, rows.assign(books, found)),
  })
}

// This compares contents and not names, since the outline may have come through a pipe.
fn would_replace(out: Path?, input: [u8]) -> Bool {
  path = out else return false
  io.stat(path) is some(stat)
    and stat.kind is :file
    and stat.size == input.size
    and io.read(path) == input
}

// Prints the message on standard error, with any control characters escaped, and returns the code.
fn report_error(exit_code: u8, message: Str) -> u8 {
  io.report(exit_code, "ribbons: {system.unquoted_line(message)}")
}

fn main() -> u8 {
  options = cli.read<Options>("ribbons") catch e { return cli.report(e) }
  run(options) catch failure {
    return match failure {
      :bad_outline(message) => report_error(1, message)
      :unusable_file(message) => report_error(2, message)
      :write_failed(message) => report_error(3, "couldn't write the handout: {message}")
    }
  }

  0
}
