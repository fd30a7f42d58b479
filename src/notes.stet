// The notes under a page's columns, which say where its numbers are on other pages.
import markup
import ./badge
import ./drawing { label }
import ./lettering { Face }
import ./charts { Chart, Strip }
import ./story { Place }

const badge_gap = 8
const note_gap = 7

data Citation { place: Place, page_number: Int }

// It cites the number's cards on other pages, by column and then downward.
data Note { number: Int, citations: List<Citation> }

// How a reading follows the one before it in a note. It only takes several lines if it's too long
// for one.
type Wrapped = same_line(Text) | new_lines(List<Text>)

// A page's notes, stacked from the top.
pub data Drawn { shapes: List<Html> = [], height: Size = 0 }

// Makes the notes for any page of one chart.
pub type Notes {
  pub readonly chart: read Chart,
  cards_with: Map<Int?, List<Place>>,  // by their number
  indent: Int,
  reading_width: Int,  // the most that a line has for one reading, without its page
  page_number_width: Int,
}
  claim @chart.is_sound()
  claim every number: Int, place: Place {
    (@cards_with.get(number) is some(places) and places.has(place))
      == (@chart.number_at(place) == number)
  }

// A note's height decides the page breaks, so it can't depend on them. So every reading gets room
// for the highest page number that there could be.
pub fn Notes.new(chart: Chart, width: Int) -> Notes {
  proved require chart.is_sound()
  claim result.chart == chart

  row_count = chart.rows_with_cards()
  cards_with =
    chart.places_on(Strip { first: 0, end: row_count }).group_by(place => chart.card(place).number)
  indent = badge.width(cards_with.size) + badge_gap
  page_number_width = Face.body.width(" (p. {row_count}) · ")
  Notes {
    chart,
    cards_with,
    indent,
    reading_width: width - indent - page_number_width,
    page_number_width,
  }
}

// The number's cards that aren't on this strip.
fn Notes.elsewhere(self, number: Int, strip: Strip) -> List<Place> {
  claim every place: Place {
    result.has(place) == (@chart.number_at(place) == number and not @chart.shows_on(strip, place))
  }

  places = @cards_with.get(number) else panic("some card has the number")
  places.filter(place => not @chart.is_on(strip, place))
}

fn Notes.citations(self, number: Int, strips: [Strip], strip: Strip) -> List<Citation> {
  claim every place: Place {
    result.any(citation => citation.place == place)
      == (@chart.number_at(place) == number and not @chart.shows_on(strip, place))
  }

  claim if @chart.is_split_into(strips) {
    every citation in result { is_right(citation, @chart, strips) }
  }

  @elsewhere(number, strip)
    .map(place => Citation { place, page_number: @chart.page_number(strips, place) })
}

spec fn is_right(citation: Citation, chart: Chart, strips: [Strip]) -> Bool {
  strips.get(citation.page_number - 1) is some(strip) and chart.shows_on(strip, citation.place)
}

fn Notes.on(self, strips: [Strip], at: Size) -> List<Note> {
  proved require @chart.is_split_into(strips) and at < strips.size

  // Any card that shares a number with one on the page is there too, or in that number's note.
  claim every here: Place, other: Place {
    number = @chart.number_at(here)
    if @chart.shows_on(strips[at], here)
        and number is not none
        and @chart.number_at(other) == number {
      @chart.shows_on(strips[at], other) or any note in result {
        note.number == number and note.citations.any(citation => citation.place == other)
      }
    }
  }

  // A note only names cards with its number, and sends the reader to the other page that has each.
  claim every note in result {
    every citation in note.citations {
      @chart.number_at(citation.place) == note.number
        and is_right(citation, @chart, strips)
        and citation.page_number != at + 1
    }
  }

  @numbers_on(strips[at])
    .map(number => Note { number, citations: @citations(number, strips, strips[at]) })
    .filter(note => not note.citations.is_empty())
}

fn Notes.numbers_on(self, strip: Strip) -> List<Int> {
  proved require strip.first <= strip.end < @chart.gaps.size
  claim every place: Place {
    if @chart.shows_on(strip, place) and @chart.number_at(place) is some(number) {
      result.has(number)
    }
  }

  Set.of(@chart.places_on(strip).filter_map(place => @chart.card(place).number)).keys().sorted()
}

// The room that a number's note takes on a page, which is 0 if it needs none.
pub fn Notes.height(self, number: Int, strip: Strip) -> Size {
  line_count = @wrap(@elsewhere(number, strip)).sum(reading => match reading {
    :same_line(_) => 0
    :new_lines(lines) => lines.size
  })

  height_of(line_count)
}

fn height_of(line_count: Size) -> Size {
  if line_count == 0 { 0 } else { line_count * Face.body.line_height + note_gap }
}

pub fn Notes.draw(self, strips: [Strip], at: Size) -> Drawn {
  proved require @chart.is_split_into(strips) and at < strips.size

  var drawn = Drawn {}
  for note in @on(strips, at) {
    lines = @lines(note.citations)
    labels = List.filled_by(lines.size, line => {
      label(:body, @indent, drawn.height + line * Face.body.line_height, lines[line])
    })

    drawn.shapes.push(
      "<g class=\"note\">\n{badge.draw(note.number, 0, drawn.height)}{labels}</g>\n"
    )
    drawn.height += height_of(lines.size)
  }

  drawn
}

// Decides where each of these cards' readings goes. It leaves room after each for any page number.
fn Notes.wrap(self, places: [Place]) -> List<Wrapped> {
  var wrapped = List<Wrapped>(), used = 0
  for at, place in places {
    reading = @chart.reading(place)
    width = Face.body.width(reading)
    if at > 0 and used + width <= @reading_width {
      used += width
      wrapped.push(:same_line(reading))
    } else {
      lines: List<Text> = if width <= @reading_width {
        [reading]
      } else {
        Face.body.wrap(reading, @reading_width)
      }

      used = Face.body.width(lines[lines.size - 1])
      wrapped.push(:new_lines(lines))
    }

    used += @page_number_width
  }

  wrapped
}

// Words a note, with each reading's page after it.
fn Notes.lines(self, citations: [Citation]) -> List<Text> {
  var lines = List<Text>()
  for at, reading in take @wrap(citations.map(citation => citation.place)) {
    match take reading {
      :same_line(text) => lines[lines.size - 1].add(" {text}")
      :new_lines(more) => lines.append(more)
    }

    separator = if at < citations.size - 1 { " ·" } else { "" }
    lines[lines.size - 1].add(" (p. {citations[at].page_number}){separator}")
  }

  lines
}
