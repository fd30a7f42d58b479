// The notes under a page's columns, which say where its numbers are on other pages.
import markup
import ./badge
import ./drawing { label }
import ./lettering { Face }
import ./page { Page, Strip }
import ./story { Place }

const badge_gap = 8
const note_gap = 7

// `places` are the number's cards on other pages, by column and then downward.
data Note { number: Int, places: List<Place> }

// A page's notes, stacked from the top.
pub data Drawn { parts: List<Html> = [], height: Size = 0 }

// Makes the notes for any page of one chart.
pub type Notes {
  chart: read Page,
  cards_with: Map<Int?, List<Place>>,  // by their number
  indent: Int,
  reading_width: Int,  // the most that a line has for one reading, without its page
  page_width: Int,
}

// A note's height decides the page breaks, so it can't depend on them. So every reading gets room
// for the highest page number that there could be.
pub fn Notes.new(chart: Page, width: Int) -> Notes {
  row_count = chart.rows_with_cards()
  cards_with =
    chart.places_on(Strip { first: 0, end: row_count }).group_by(place => chart.card(place).number)
  indent = badge.width(cards_with.size) + badge_gap
  page_width = Face.body.width(" (p. {row_count}) · ")
  Notes { chart, cards_with, indent, reading_width: width - indent - page_width, page_width }
}

fn Notes.elsewhere(self, number: Int, strip: Strip) -> List<Place> {
  places = @cards_with.get(number) else panic("some card has the number")
  places.filter(place => not @chart.is_on(strip, place))
}

fn Notes.on(self, strip: Strip) -> List<Note> {
  var numbers = @chart.places_on(strip).filter_map(place => @chart.card(place).number).sorted()
  numbers.dedup()
  numbers
    .map(number => Note { number, places: @elsewhere(number, strip) })
    .filter(note => not note.places.is_empty())
}

// The room that a number's note takes on a page, which is 0 if it needs none.
pub fn Notes.height(self, number: Int, strip: Strip) -> Size {
  height_of(@lines(@elsewhere(number, strip), _ => 0))
}

fn height_of(lines: [Text]) -> Size {
  if lines.is_empty() { 0 } else { lines.size * Face.body.line_height + note_gap }
}

pub fn Notes.draw(self, strips: [Strip], strip: Strip) -> Drawn {
  var drawn = Drawn {}
  for note in @on(strip) {
    lines = @lines(note.places, place => @chart.page_number(strips, place))
    labels = List.filled_by(lines.size, at => {
      label(:body, @indent, drawn.height + at * Face.body.line_height, lines[at])
    })

    drawn.parts.push("<g class=\"note\">\n{badge.draw(note.number, 0, drawn.height)}{labels}</g>\n")
    drawn.height += height_of(lines)
  }

  drawn
}

// Wraps between readings, and inside one only if it's too long for a line.
fn Notes.lines(self, places: [Place], page_of: fn(Place) -> Int) -> List<Text> {
  var lines = List<Text>(), used = 0
  for at, place in places {
    reading = @chart.reading(place)
    width = Face.body.width(reading)
    if at > 0 and used + width <= @reading_width {
      lines[lines.size - 1].add(" {reading}")
      used += width
    } else {
      lines.append(
        if width <= @reading_width { [reading] } else { Face.body.wrap(reading, @reading_width) }
      )
      used = Face.body.width(lines[lines.size - 1])
    }

    separator = if at < places.size - 1 { " ·" } else { "" }
    lines[lines.size - 1].add(" (p. {page_of(place)}){separator}")
    used += @page_width
  }

  lines
}
