// Draws a chart as SVG, with its ribbons and any stubs. It may be the whole handout's or a page's.
import markup
import ./badge
import ./charts {
  Card, Chart, Column, card_padding, holds_every_card, is_in_rows, name_height, panel_padding,
}
import ./drawing { CardStyle, Point, Stroke, curve, frame, label }
import ./gutters { course_of, gutters_of }
import ./handout { Handout }
import ./lettering { Face }
import ./routes { Span, span_of }
import ./story { Place }
import ./strands { Strand, Turns, curve_color, strands_of }
import ./stubs { Stub }
import ./thinning { thinned }

const badge_drop = 5  // puts a badge beside its card's reference, and above the title

// The order of these layers is what puts a ribbon behind the books that it passes. Each column's
// panel veils every ribbon, and only a ribbon's two ends are drawn again over the panels.
pub fn draw(handout: Handout, turns: Turns, page_stubs: [Stub]) -> Html {
  proved require holds_every_card(handout.chart) and is_in_rows(handout.chart)

  chart = handout.chart
  routed = strands_of(handout, turns)
  gutters = gutters_of(chart, routed, page_stubs)
  strands = thinned(routed, gutters)
  paths = strands.map(strand => draw_ribbon(course_of(strand, gutters), strand.stroke))
  panels = chart.columns.map(column => draw_panel(column, chart.height))
  ends = strands.map(strand => draw_ends(chart, strand))
  arrows = page_stubs.map(stub => stub.draw(chart, curve_color(handout, stub.place, turns)))
  "{paths}{panels}{ends}{arrows}{draw_books(handout, page_stubs)}"
}

fn draw_ribbon(points: [Point], stroke: Stroke) -> Html {
  // A white edge shows which of two ribbons is on top.
  edge = curve(points, Stroke { color: "#fff", thickness: stroke.thickness + 3 })
  "<g class=\"ribbon\">\n{edge}{curve(points, stroke)}</g>\n"
}

// Carries a ribbon over the panels' edges to its two cards. The extra pixel hides the seam.
fn draw_ends(chart: Chart, strand: Strand) -> Html {
  Span { x1, y1, x2, y2 } = span_of(chart, strand.ribbon)
  path = "M{x1 + 1} {y1} H{x1 - panel_padding} M{x2 - 1} {y2} H{x2 + panel_padding}"
  """
    <path class="ends" d="{path}" stroke="{strand.stroke.color}" stroke-width="{strand.stroke.thickness}"/>

    """
}

fn draw_panel(column: Column, height: Int) -> Html {
  """
    <rect class="panel" x="{column.left}" y="{-name_height}" width="{column.width}" height="{height + name_height + 2}" rx="8" fill="#ece8df" fill-opacity="0.72"/>

    """
}

fn draw_books(handout: Handout, page_stubs: [Stub]) -> List<Html> {
  var joined = Set.of(handout.ribbons.flat_map(ribbon => [ribbon.from, ribbon.to]))
  joined.extend(page_stubs.map(stub => stub.place))
  var books = List<Html>()
  for book, column in handout.chart.columns {
    name = label(:book, column.left + panel_padding + card_padding, 10 - name_height, column.name)
    var cards = List<Html>()
    for index, card in column.cards {
      place = Place { book, index }
      style = card_style(joined.has(place), handout.lesson.places.has(place))
      cards.push(draw_card(column, card, style))
    }

    books.push("<g class=\"book\">\n{name}{cards}</g>\n")
  }

  books
}

table card_style(is_joined: Bool, is_lesson: Bool) -> CardStyle {
  true  | false => :parallel
  false | false => :unique
  true  | true  => :lesson
  false | true  => :unique_lesson
}

claim every is_joined: Bool, is_lesson: Bool {
  (card_style(is_joined, is_lesson).fill == CardStyle.lesson.fill) == is_lesson
}

fn draw_card(column: Column, card: Card, style: CardStyle) -> Html {
  (left, right) = (column.left + panel_padding, column.right() - panel_padding)
  edge = frame(style, left, card.top, right - left, card.height)
  var top = card.top + card_padding
  var lines: List<Html> = [label(:reference, left + card_padding, top, card.reference)]
  top += Face.reference.line_height
  for line in card.title_lines {
    lines.push(label(:body, left + card_padding, top, line))
    top += Face.body.line_height
  }

  if card.number is some(number) {
    lines.push(
      badge.draw(number, right - card_padding - badge.width(number), card.top + badge_drop)
    )
  }

  "<g class=\"episode {style.name}\">\n{edge}{lines}</g>\n"
}
