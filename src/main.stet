// The command: reads a teacher's outline, and prints or saves the handout.
import cli
import file_details
import io
import ./booklet
import ./command_line { Options }
import ./handout
import ./messages { Failure, warn }
import ./outline
import ./paper { Sheet }
import ./picture
import ./storage { page_path, read_outline, save_handout, save_pages }
import ./story

// A run reaches only the files that the command line names, and the numbered ones named after
// --out. No limit in package.stet can say that. So this lists every way that the program uses a
// file, and each one that takes a path has a rule below. A new way needs a rule too.
claim never uses files except [
  io.reader_or_stdin,
  io.Reader.read_all,
  io.stat,
  io.open,
  io.File.read_exact,
  file_details.metadata,
  io.save_or_print,
  io.remove,
  io.sync_parent,
]

claim before io.reader_or_stdin(path) { is_outline(path) }
claim before io.stat(path) { is_output(path) }
claim before io.open(path) { is_output(path) }
claim before file_details.metadata(path, _) { is_output(path) }
claim before io.save_or_print(path, _) { is_output(path) }
claim before io.remove(path, _) { is_output(path) }
claim before io.sync_parent(path) { is_output(path) }

// A path of none is standard input.
spec fn is_outline(path: Path?) -> Bool {
  any cli.read<Options> returned options { path == options.file.path() }
}

// It's --out itself, or with --paper a numbered name after it. A path of none is standard output.
spec fn is_output(path: Path?) -> Bool {
  any cli.read<Options> returned options {
    if options.paper is none {
      path == options.out?.path()
    } else {
      options.out is some(out)
        and last storage.stem_of(out) returned stem
        and any number: Int { number >= 1 and path == page_path(stem, number) }
    }
  }
}

fn run(options: Options) {
  // Nothing is written until the handout is ready, and the output is known not to be an outline.
  claim before io.save_or_print(path, _) {
    (picture.draw returned _ and storage.may_save_handout_at(path) returned true)
      or (booklet.draw returned _
        and path is some(named)
        and storage.may_save_page_at(named) returned true)
  }

  claim never uses files except [files.read, io.save_or_print, io.remove, io.sync_parent]
  claim never uses io.save_or_print except [save_handout, save_pages]
  claim never uses io.remove except [save_pages]
  claim before save_handout(_, path) { options.paper is none and path == options.out?.path() }
  claim before save_pages(_, named, clear_old) {
    options.paper is not none and options.out == named and clear_old == options.clear_old
  }

  // What's saved is what was drawn.
  claim before save_handout(svg, _) { last picture.draw returned drawn and drawn == svg }
  claim before save_pages(pages, _, _) { last booklet.draw returned drawn and drawn == pages }

  // What's drawn is the whole outline that was read, with the options that were given.
  claim before picture.draw(drawn) {
    last handout.compose returned made and identical(made, drawn)
  }

  claim before booklet.draw(drawn, _, _) {
    last handout.compose returned made and identical(made, drawn)
  }

  claim before handout.compose(drawn, lesson_names, keep_order) {
    lesson_names == options.lesson
      and keep_order == options.keep_order
      and any io.Reader.read_all(_, _) returned text {
        any outline.parse(parsed) returned typed { parsed == text and typed == drawn }
      }
  }

  input = read_outline(options.file.path())
  typed = outline.parse(input) catch e {
    fail Failure.bad_outline("line {e.line}: {e.problem.message}")
  }

  for (tag, book) in story.lone_tags(typed.books) {
    warn("only {book} has the tag \"{tag}\", so it joins nothing")
  }

  made = handout.compose(typed, options.lesson, options.keep_order) catch e {
    fail Failure.bad_outline(
      "the lesson \"{e.name}\" isn't a tag, or a book and its reference as typed"
    )
  }

  if options.paper is some(size) {
    out = options.out else panic("--paper needs --out")
    sheet = Sheet { paper: size, is_landscape: options.landscape }
    save_pages(booklet.draw(made, sheet, options.rows), out, options.clear_old)
  } else {
    save_handout(picture.draw(made), options.out?.path())
  }
}

fn main() -> u8 {
  options = cli.read<Options>("ribbons") catch e { return cli.report(e) }
  run(options) catch failure { return messages.report(failure) }
  0
}
