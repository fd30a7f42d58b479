// Draws the handout on pages, each of which can be handed out alone.
import markup
import ./breaks { Breaker, RowCount }
import ./chart_drawing
import ./charts { Strip, is_cut_from }
import ./drawing { narrowest }
import ./handout { Handout }
import ./header
import ./legend
import ./notes { Notes }
import ./paper { Sheet }
import ./parts
import ./stack { Stack, chart_left }
import ./strands { Turns, turns_of }

// One page, ready to save.
pub data Page { svg: Text, has_lesson: Bool }

// What all the pages share.
data Booklet {
  whole: read Handout,
  sheet: Sheet,
  width: Int,
  strips: List<Strip>,
  notes: Notes,
  turns: Turns,
  has_numbers: Bool,
}

pub fn draw(whole: Handout, sheet: Sheet, most_rows: RowCount?) -> List<Page> {
  proved require whole.chart.is_sound()

  // There's a page for each strip.
  claim any Breaker.strips(_, _, _) returned found { result.size == found.size }

  // These leave out the lesson's own banner, so that it can't move a page break.
  width = header.draw(whole.title, "", [], [], max(whole.chart.width, narrowest)).width
  header_height = header.draw(whole.title, "Page", [], [], width).height + header.two_line_banner

  has_numbers = whole.chart.has_numbers()
  all_notes = Notes.new(whole.chart, width)
  breaker = Breaker.new(whole.books, whole.chart, whole.ribbons, all_notes)
  strips = breaker.strips(most_rows, (chart_height, notes_height) => {
    Stack.new(header_height, chart_height, notes_height, has_numbers).height <= sheet.room(width)
  })

  booklet = Booklet {
    whole,
    sheet,
    width,
    strips,
    notes: all_notes,
    turns: turns_of(whole),
    has_numbers,
  }

  List.filled_by(booklet.strips.size, at => booklet.draw_page(at))
}

fn Booklet.draw_page(self, at: Size) -> Page {
  proved require @whole.chart.is_sound() and @whole.chart.is_split_into(@strips)
  proved require @notes.chart == @whole.chart and at < @strips.size and @width >= narrowest
  claim before chart_drawing.draw(drawn, _, _) {
    is_cut_from(drawn.chart, @whole.chart, @strips[at])
  }

  part = parts.cut(@whole, @strips[at])
  chart = part.handout.chart
  readings = @whole.lesson.places.map(place => {
    "{@whole.chart.reading(place)} (p. {@whole.chart.page_number(@strips, place)})"
  })

  subtitle = "Page {at + 1} of {@strips.size}"
  top = header.draw(@whole.title, subtitle, @whole.lesson.titles, readings, @width)
  under = @notes.draw(@strips, at)
  Stack { chart_top, notes_top, legend_top, height } =
    Stack.new(top.height, chart.height, under.height, @has_numbers)
  key = legend.draw(
    has_lesson: not readings.is_empty(),
    has_numbers: @has_numbers,
    has_stubs: not part.stubs.is_empty(),
  )
  contents: Html = """
    <g class="header">
    {top.shapes}</g>
    <g class="chart" transform="translate({chart_left(top.width, chart.width)} {chart_top})">
    {chart_drawing.draw(part.handout, @turns, part.stubs)}</g>
    <g class="notes" transform="translate(0 {notes_top})">
    {under.shapes}</g>
    <g class="legend" transform="translate(0 {legend_top})">
    {key}</g>

    """
  Page {
    svg: @sheet.draw(@whole.title, top.width, height, contents),
    has_lesson: not part.handout.lesson.places.is_empty(),
  }
}
