// What the pages show with --paper.
import server/scenarios { read_file, run_command }
import ../main { with_tool }
import ./machine { doublet_pages, pages_of }
import ./outlines { doublet, five_books, galilee, level_outline }
import ./svg_reader { badges, card_counts, first_text, notes_in, stubs_in }

fn storm_pages() -> List<Text> {
  pages_of("--paper letter --rows 8", galilee, "out-1.svg\nout-2.svg (lesson)\nout-3.svg\n")
}

fn nazareth_pages() -> List<Text> {
  printed = "out-1.svg (lesson)\nout-2.svg\nout-3.svg (lesson)\n"
  pages_of("--paper a4 --rows 8 --lesson nazareth", galilee, printed)
}

fn crowded_page() -> Text {
  pages_of("--keep-order --paper letter --landscape --rows 5", five_books(), "out-1.svg\n")[0]
}

fn tall_pages() -> List<Text> {
  title = "A very long title that goes on and on. ".repeat(45)
  outline = "[Luke]\n15:1-7 | {title}| lost\n15:8-10 | {title}| lost\n"
  pages_of("--paper letter --lesson lost", outline, "out-1.svg (lesson)\nout-2.svg (lesson)\n")
}

// Paper and page breaks.

test "a page is the size of its paper" with scenarios {
  (options, size) = each(
    ("letter", `width="215.9mm" height="279.4mm"`),
    ("letter --landscape", `width="279.4mm" height="215.9mm"`),
    ("a4", `width="210mm" height="297mm"`),
    ("a4 --landscape", `width="297mm" height="210mm"`),
  )
  with_tool(() => {
    expect run_command("lake -o talk --paper {options}").exit_code == 0
    expect read_file("talk-1.svg") is some(svg) and svg.lines()[0].contains(size)
  })
}

test "--rows breaks the pages in the same places, whatever the lesson" with scenarios {
  with_tool(() => {
    expect card_counts(storm_pages()) == [21, 16, 17]
    expect card_counts(nazareth_pages()) == [21, 16, 17]
  })
}

test "--rows doesn't count a page's empty rows" with scenarios {
  with_tool(() => {
    svg = crowded_page()
    expect card_counts([svg]) == [21] and svg.count("class=\"ribbon\"") == 8 + 4
    expect stubs_in(svg) == "" and notes_in(svg).is_empty()
  })
}

test "a row that's too tall for any page gets one to itself" with scenarios {
  with_tool(() => {
    pages = tall_pages()
    expect card_counts(pages) == [1, 1] and pages.all(svg => notes_in(svg).is_empty())
  })
}

// What each page has.

test "every page can be handed out alone" with scenarios {
  banner = "Luke 4:16-30 (p. 1) · Mark 6:1-6 (p. 3) · Matthew 13:53-58 (p. 3)"
  texts = ["From the Jordan to the mountain", banner, "Luke", "Mark", "Matthew", "John", "Lesson"]
  with_tool(() => {
    for at, svg in nazareth_pages() {
      expect svg.contains(">Page {at + 1} of 3</text>")
      expect texts.all(text => svg.contains(">{text}</text>"))
    }
  })
}

test "a card whose parallels are all on other pages isn't dashed" with scenarios {
  with_tool(() => {
    pages = doublet_pages()
    expect card_counts(pages) == [2, 1, 2] and pages[1].contains("episode parallel")
  })
}

test "a lesson that only one book has is gold and dashed, on its own page" with scenarios {
  options = "--paper a4 --rows 2 --lesson 'MARK  4:26-29'"
  with_tool(() => {
    pages = pages_of(options, "lesson: storm\n{level_outline}", "out-1.svg (lesson)\nout-2.svg\n")
    expect pages.map(svg => svg.count("episode unique_lesson")) == [1, 0]
    expect pages.all(svg => not svg.contains("episode lesson"))
    (_, some(card)) = pages[0].cut_text("episode unique_lesson") else panic("it's there")
    expect first_text(card) == "4:26-29"
  })
}

test "a reference in brackets can be the lesson" with scenarios {
  input = "[Mark]\n16:1-8 | The empty tomb\n[16:9-20] | The longer ending [disputed]\n"
  with_tool(() => {
    svg = pages_of("--paper a4 --lesson 'Mark [16:9-20]'", input, "out-1.svg (lesson)\n")[0]
    expect svg.cut_text("episode unique_lesson").1 is some(card) and first_text(card) == "[16:9-20]"
  })
}

// Stubs and notes.

test "a curve between pages is a stub at each end, and nothing in between" with scenarios {
  with_tool(() => {
    expect storm_pages().map(svg => stubs_in(svg)) == ["down, down, down", "up, up", "up"]
    expect nazareth_pages().map(svg => stubs_in(svg))
      == ["gold down, down, down", "up, up", "gold up"]
    expect doublet_pages().map(svg => stubs_in(svg)) == ["down", "up", ""]
  })
}

test "a note names all of a number's cards on other pages" with scenarios {
  with_tool(() => {
    pages = storm_pages()
    expect notes_in(pages[0]) == [
      "1 Mark 6:1-6 (p. 3) · Matthew 13:53-58 (p. 3)",
      "2 Matthew 8:14-15 (p. 2)",
      "3 Matthew 9:1-8 (p. 2)",
    ]
    expect notes_in(pages[1]) == [
      "2 Luke 4:38-39 (p. 1) · Mark 1:29-31 (p. 1)",
      "3 Luke 5:17-26 (p. 1) · Mark 2:1-12 (p. 1)",
    ]
    expect badges(pages[1]) == "8:4-8=4 4:1-9=4 8:14-15=2 9:1-8=3 13:1-9=4"
    expect notes_in(pages[2]) == ["1 Luke 4:16-30 (p. 1)"]
    expect notes_in(doublet_pages()[1]) == ["1 Mark 8:11-13 (p. 1) · Matthew 12:38-42 (p. 1)"]
  })
}

test "the legend only explains stubs on a page that has one" with scenarios {
  with_tool(() => {
    explanation = "an earlier page (up) or a later one (down)"
    expect doublet_pages().map(svg => svg.contains(explanation)) == [true, true, false]
    expect not run_command("-", input: doublet).stdout.contains(explanation)
  })
}
