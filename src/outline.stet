// Reads the outline that a teacher types. README.md describes its format.
import unicode
import ./story { Book, Episode, looks_blank }

pub data Outline { title: Text? = none, lesson: List<Text> = [], books: List<Book> = [] }

pub table Problem   | message: Str {
  not_utf8          | "this isn't UTF-8 text, so save the file as plain text in UTF-8"
  control_character | "there's a control character here, which a picture can't show"
  soft_line_break   | "there's a soft line break here, so replace it with a space or a new line"
  unknown_line      | "expected [Book], or an episode as in: 4:35-41 | Calming the storm | storm"
  second_title      | "the handout already has a title"
  blank_name        | "a book needs a name between its brackets"
  bar_in_name       | "a book's name can't have a |"
  repeated_book     | "there's already a book with this name"
  empty_book        | "this book has no episodes"
  no_book_yet       | "name the book, as in [Mark], before its episodes"
  blank_reference   | "an episode needs a reference before its first |"
  too_many_fields   | "an episode has at most three parts: reference | title | tag"
  no_books          | "the outline has no books, so start one with a line such as [Mark]"
}

pub data Mistake { line: Int, problem: Problem }

// An outline that's partly read. `book_line` is the line that named its last book.
type Reader { outline: Outline = Outline {}, line: Int = 0, book_line: Int = 0 }

pub fn parse(input: [u8]) -> Outline {
  var reader = Reader {}
  for line in input.split('\n') { reader.read_line(line) }

  if reader.outline.books.is_empty() { fail Mistake { line: 1, problem: :no_books } }
  reader.end_book()
  reader.outline
}

fn Reader.mistake(self, problem: Problem) -> Mistake { Mistake { line: @line, problem } }

fn Reader.read_line(edit self, bytes: [u8]) {
  @line += 1
  line = unicode.trim(bytes.utf8() else fail @mistake(:not_utf8))
  if line.chars.any(c => is_control(c)) { fail @mistake(:control_character) }
  if line.chars.any(c => is_soft_line_break(c)) { fail @mistake(:soft_line_break) }
  if looks_blank(line) or is_comment(story.visible(line)) { return }

  // "[Mark | Mk]" is meant as a book, but "[16:9-20] | The ending [disputed]" is an episode.
  if bracketed(line) is some(inside) and inside.cut(']').0.has('|') { fail @mistake(:bar_in_name) }

  // Inside a book, any other bar marks an episode, whatever its reference looks like.
  if line.has('|') and not @outline.books.is_empty() {
    @add_episode(line)
  } else if setting(line, "title") is some(title) {
    if @outline.title is not none { fail @mistake(:second_title) }
    @outline.title = title
  } else if setting(line, "lesson") is some(name) {
    if not looks_blank(name) { @outline.lesson.push(name) }
  } else if line.has('|') {
    fail @mistake(:no_book_yet)
  } else {
    @start_book(bracketed(line) else fail @mistake(:unknown_line))
  }
}

fn Reader.start_book(edit self, name: Str) {
  @end_book()
  if looks_blank(name) { fail @mistake(:blank_name) }
  key = story.key(name)
  if @outline.books.any(book => story.key(book.name) == key) { fail @mistake(:repeated_book) }
  @outline.books.push(Book { name, episodes: [] })
  @book_line = @line
}

fn Reader.end_book(self) {
  if @outline.books.last() is some(book) and book.episodes.is_empty() {
    fail Mistake { line: @book_line, problem: :empty_book }
  }
}

fn Reader.add_episode(edit self, line: Str) {
  fields = line.split('|').map(field => unicode.trim(field))
  if fields.size > 3 { fail @mistake(:too_many_fields) }
  if looks_blank(fields[0]) { fail @mistake(:blank_reference) }

  var episode = Episode { reference: fields[0], title: fields[1] }
  if fields.get(2) is some(tag) and not looks_blank(tag) { episode.tag = story.key(tag) }
  @outline.books[@outline.books.size - 1].episodes.push(episode)
}

// "#12 | The flood" is an episode, so that a reference can begin with a number sign.
fn is_comment(line: Str) -> Bool {
  line.starts_with("# ") or (line.starts_with("#") and not line.has('|'))
}

// SVG is XML, which has no way to write most of these.
fn is_control(c: Char) -> Bool {
  (unicode.category(c) is :control and c != '\t') or c is '\u{fffe}' | '\u{ffff}'
}

// Only some editors start a new line at these, so what follows one may or may not be an episode.
fn is_soft_line_break(c: Char) -> Bool { c is '\u{2028}' | '\u{2029}' }

// Returns the value from a line such as "title: Holy Week".
fn setting(line: Str, name: Str) -> Str? {
  (before, after) = line.cut(':')
  if story.visible(before).equals_no_case_ascii(name) { unicode.trim(try after) } else { none }
}

fn bracketed(line: Str) -> Str? {
  trimmed = unicode.trim_where(line, c => c.is_space() or unicode.is_default_ignorable(c))
  rest = try trimmed.strip_prefix("[")
  unicode.trim(try rest.strip_suffix("]"))
}
