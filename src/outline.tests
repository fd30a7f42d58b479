fn episodes(lines: Str) -> List<Episode> { parse("[Mark]\n{lines}").books[0].episodes }

test "reads a title, books and episodes" {
  outline = parse("""
    # For the third Sunday
    Title: By the lake

    [ Mark ]
    4:1-9   | The sower         | Sower
    4:26-29 | The growing seed
    [Luke]
    8:4–8   |                   | sower
    """)

  expect outline.title == "By the lake"
  expect outline.books.map(book => book.name) == ["Mark", "Luke"]
  expect outline.books[0].episodes == [
    Episode { reference: "4:1-9", title: "The sower", tag: "sower" },
    Episode { reference: "4:26-29", title: "The growing seed" },
  ]
  expect outline.books[1].episodes == [Episode { reference: "8:4–8", tag: "sower" }]
}

test "a lesson may be named anywhere, or left blank" {
  expect parse("lesson: storm\nlesson:\n[Mark]\n1 | a\nLesson: Mark 4:35").lesson
    == ["storm", "Mark 4:35"]
}

test "reads a file from Windows" {
  expect parse("\u{feff}[Mark]\r\n1:1 | Start | a\r\n") == parse("[Mark]\n1:1 | Start | a")
}

test "a blank tag is no tag, so that it joins nothing" {
  expect episodes("1:1 | Start |  ")[0].tag is none
}

test "a placeholder is a tag like any other" { expect episodes("1:1 | Start | -")[0].tag == "-" }

test "a tag that only has a zero-width space is blank too" {
  expect episodes("1:1 | Start | \u{200b}")[0].tag is none
}

// Pasting brings these along, and joining two files leaves a byte order mark between them.
table Invisible    | text: Str {
  zero_width_space | "\u{200b}"
  direction_mark   | "\u{200e}"
  soft_hyphen      | "\u{ad}"
  word_joiner      | "\u{2060}"
  byte_order_mark  | "\u{feff}"
}

// Returns the mistake, or else all that decides which cards there are, and which are joined or
// gold.
fn meaning(text: Str) -> Text {
  outline = parse(text) catch e { return "{e.line} {e.problem.name}" }
  books = outline.books.map(book => {
    book.episodes.map(told => story.key("{book.name} {told.reference}") + "|{told.tag else "-"}")
  })

  "{outline.lesson.map(name => story.key(name))} {books}"
}

test "outlines that look the same mean the same" {
  plain: Text = each(
    "title: T\nlesson: a b\nlesson: \n[A]\n1 | x | a b\n\n# 2 | y | c\n[ B ] \n1 | x | \n#3 | z",
    "[A]\n1 | x\n[A]\n1 | x",
    "[ ]\n1 | x",
    "[A]\n | x",
  )
  (at, invisible) = (each(0..=plain.size), each(Invisible.all))
  expect meaning("{plain[..at]}{invisible.text}{plain[at..]}") == meaning(plain)
}

test "a reference may look like any other kind of line" {
  reference = each("#12", "[16:9-20]", "Title: 3", "\u{200f}4:35", "1:1,  4; <2> & \"5\"")
  expect episodes("{reference} | Words") == [Episode { reference, title: "Words" }]
}

test "an episode can be commented out" { expect episodes("# 1 | Out\n#note\n2 | In").size == 1 }

test "a line that an editor shows as two isn't read as one" {
  lines = each("1:9 | The baptism\u{2028}1:12 | Tempted", "1 | a\n# Note\u{2028}1:12 | Tempted")
  expect episodes(lines) fails Mistake { problem: :soft_line_break, .. }
}

// This is what a Windows dash becomes if it's converted as Latin-1.
expect episodes("8:23\u{96}27 | a") fails Mistake { line: 2, problem: :control_character }

// Unicode's other line breaks, its controls apart from the tab, and what XML leaves out.
fn cannot_be_shown(code: Int) -> Bool {
  code is 0..=8 | 0x0b..=0x1f | 0x7f..=0x9f | 0x2028 | 0x2029 | 0xfffe | 0xffff
}

test "in any kind of line, a character is refused just if it can't be shown" {
  (start, end) = each(("# a", "b"), ("title: a", "b"), ("[a", "b]"), ("1", "2 | a"), ("1 | a", "b"))
  for code in 0..=0xffff {
    c = Char.of(u32(code)) else continue
    if c is '\n' | '|' { continue }

    lines = "1 | First\n{start}{c}{end}\n3 | Last"
    if cannot_be_shown(code) {
      expect episodes(lines) fails Mistake { line: 3, .. }
    } else {
      expect episodes(lines)[0].title == "First"
    }
  }
}

expect parse("") fails Mistake { line: 1, problem: :no_books }
expect parse(concat(["[A]\n", [u8(255)]])) fails Mistake { line: 2, problem: :not_utf8 }
expect parse("[A]\n1\u{1} | a") fails Mistake { line: 2, problem: :control_character }
expect parse("[A]\n1:1 No bar") fails Mistake { line: 2, problem: :unknown_line }
expect parse("title: a\ntitle: b") fails Mistake { line: 2, problem: :second_title }
expect parse("[ ]") fails Mistake { line: 1, problem: :blank_name }
expect parse("[A | B]\n1 | a") fails Mistake { line: 1, problem: :bar_in_name }
expect parse("[A]\n1 | a\n[2 | b] | c]") fails Mistake { line: 3, problem: :bar_in_name }
expect parse("[A]\n1 | a\n[a]") fails Mistake { line: 3, problem: :repeated_book }
expect parse("[A]\n\n[B]\n1 | a") fails Mistake { line: 1, problem: :empty_book }
expect parse("[A]\n1 | a\n[B]\n") fails Mistake { line: 3, problem: :empty_book }
expect parse("1 | a") fails Mistake { line: 1, problem: :no_book_yet }
expect parse("[A]\n | a") fails Mistake { line: 2, problem: :blank_reference }
expect parse("[A]\n1 | a | b | c") fails Mistake { line: 2, problem: :too_many_fields }

test "a book's name with a bar isn't taken for an episode" {
  text = "[Matthew]\n8:23-27 | Storm\n[Mark | Mk]\n4:35-41 | Storm"
  expect parse(text) fails Mistake { line: 3, .. }
}

type Sign = opening | closing | bar | letter | space | unseen

table typed_as(sign: Sign) -> Str {
  :opening => "["
  :closing => "]"
  :bar     => "|"
  :letter  => "a"
  :space   => " "
  :unseen  => "\u{200b}"
}

test "whatever is in one pair of brackets starts a book or is refused" (signs: List<Sign>) {
  name = signs.filter(sign => sign is not :closing).map(sign => typed_as(sign)).join("")
  around = each("", " ", "\u{feff}")
  outline = parse("[First]\n1 | One\n{around}[{name}]{around}\n2 | Two") catch mistake {
    expect mistake.line == 3 and (name.has('|') or looks_blank(name))
    return
  }

  expect outline.books.map(book => book.episodes.size) == [1, 1]
}

test "a line is an episode if its brackets close before its first bar, or don't end it" {
  (reference, title) = each(
    ("[16:9-20]", "The longer ending [disputed]"),
    ("[Mark]", "Mk]"),
    ("[]", "]"),
    ("[16:9", "20] The ending"),
    ("16 [9", "20]"),
  )
  expect episodes("{reference} | {title}") == [Episode { reference, title }]
}
