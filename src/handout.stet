// Draws the handout as SVG.
import markup
import ./badge
import ./drawing { CardStyle, Point, Stroke, curve, frame, ink, label }
import ./header { Header }
import ./lanes { Gutter, Hop, Side, Thickness }
import ./legend
import ./lesson { Lesson }
import ./lettering { Face }
import ./charts { Card, Chart, Column, card_padding, holds_every_card, is_in_rows, panel_padding }
import ./ribbons { Ribbon, tag_at }
import ./routes { Router, Span, height_at, span_of }
import ./story { Book, Place }
import ./stubs { Stub }

const margin = 32
pub const name_height = 42  // the part of a column that's above its first row
const badge_drop = 5        // puts a badge beside its card's reference, and above the title
pub const narrowest = 560   // leaves room for the header and the legend when there are few books

// `books` and the chart's columns are in the same order.
pub data Handout {
  title: Text,
  books: List<Book>,
  ribbons: List<Ribbon>,
  lesson: Lesson,
  chart: Chart,
}

// The order in which tags take the colors for curves.
pub type Turns = Map<Text?, Int>

// A ribbon as it's drawn.
data Strand {
  ribbon: Ribbon,
  tag: Text?,
  points: List<Point>,
  is_level: Bool,
  is_lesson: Bool,
  stroke: Stroke,
}

// The picture's size, and where its parts go.
data Picture { width: Int, height: Int, chart_left: Int, chart_top: Int, legend_top: Int }

pub fn draw(handout: Handout) -> Text {
  proved require holds_every_card(handout.chart) and is_in_rows(handout.chart)

  top = header.draw(
    handout.title,
    "",
    handout.lesson.titles,
    handout.lesson.places.map(place => handout.chart.reading(place)),
    max(handout.chart.width, narrowest),
  )
  Picture { width, height, chart_left, chart_top, legend_top } = picture_for(top, handout.chart)
  key = legend.draw(
    has_lesson: not handout.lesson.places.is_empty(),
    has_numbers: handout.chart.has_numbers(),
    has_stubs: false,
  )

  svg: Html = """
    <svg xmlns="http://www.w3.org/2000/svg" viewBox="0 0 {width} {height}" font-family="Arial, Helvetica, 'Liberation Sans', sans-serif" fill="{ink}">
    <title>{handout.title}</title>
    <rect width="{width}" height="{height}" fill="#fff"/>
    <g class="header" transform="translate({margin} {margin})">
    {top.shapes}</g>
    <g class="chart" transform="translate({chart_left} {chart_top})">
    {draw_chart(handout, handout.turns(), [])}</g>
    <g class="legend" transform="translate({margin} {legend_top})">
    {key}</g>
    </svg>

    """
  svg.xml()
}

fn picture_for(top: Header, chart: Chart) -> Picture {
  proved require holds_every_card(chart) and top.width >= chart.width

  // However long the outline is, every card is in the picture, between the header and the legend.
  claim every column in chart.columns {
    left = result.chart_left + column.left
    0 < left and left + column.width < result.width and every card in column.cards {
      card_top = result.chart_top + card.top
      0 < margin + top.height < card_top
        and card_top + card.height < result.legend_top < result.height
    }
  }

  width = top.width + 2 * margin
  chart_left = (width - chart.width) / 2
  chart_top = margin + top.height + name_height
  legend_top = chart_top + chart.height + 20
  height = legend_top + legend.height(chart.has_numbers(), has_stubs: false) + margin
  Picture { width, height, chart_left, chart_top, legend_top }
}

// The order of these layers is what puts a ribbon behind the books that it passes. Each column's
// panel veils every ribbon, and only a ribbon's two ends are drawn again over the panels.
pub fn draw_chart(handout: Handout, turns: Turns, page_stubs: [Stub]) -> Html {
  proved require holds_every_card(handout.chart) and is_in_rows(handout.chart)

  chart = handout.chart
  routed = handout.strands(turns)
  gutters = gutters_of(chart, routed, page_stubs)
  strands = thinned(routed, gutters)
  paths = strands.map(strand => draw_ribbon(strand.course(gutters), strand.stroke))
  panels = chart.columns.map(column => draw_panel(column, chart.height))
  ends = strands.map(strand => draw_ends(chart, strand))
  arrows = page_stubs.map(stub => stub.draw(chart, handout.curve_color(stub.place, turns)))
  "{paths}{panels}{ends}{arrows}{draw_books(handout, page_stubs)}"
}

// At each edge of each book that both pass, there's space between the two.
spec fn stay_apart(one: Strand, other: Strand) -> Bool {
  every book in one.ribbon.from.book + 1..one.ribbon.to.book {
    if other.ribbon.from.book < book < other.ribbon.to.book {
      every side in 0..2 {
        distance = height_at(one.points, one.ribbon, book, side)
          - height_at(other.points, other.ribbon, book, side)
        2 * distance.abs() > one.stroke.thickness + other.stroke.thickness
      }
    }
  }
}

// It crosses each book where the router said, and is thin enough to fit there.
spec fn fits_its_crossings(strand: Strand, books: [Book], chart: Chart, router: Router) -> Bool {
  router.gave_crossings_to(chart, strand.ribbon, tag_at(books, strand.ribbon.from), strand.points)
    and strand.stroke.thickness <= if chart.is_level(strand.ribbon) { 20 } else { 14 }
}

proof fn crossings_are_apart(
  one: Strand,
  other: Strand,
  books: [Book],
  chart: Chart,
  router: Router,
) {
  require holds_every_card(chart) and is_in_rows(chart)
  require fits_its_crossings(one, books, chart, router)
    and fits_its_crossings(other, books, chart, router)
  require tag_at(books, one.ribbon.from) != tag_at(books, other.ribbon.from)
  claim stay_apart(one, other)

  charts.middles_are_clear(chart, one.ribbon.from, one.ribbon.to)
  charts.middles_are_clear(chart, other.ribbon.from, other.ribbon.to)
  charts.middles_are_clear(chart, one.ribbon.from, other.ribbon.from)
}

// The lesson's curves are gold, so they don't take a turn.
pub fn Handout.turns(self) -> Turns {
  var turns = Turns()
  for ribbon in @ribbons {
    tag = story.episode(@books, ribbon.from).tag
    if not (@chart.is_level(ribbon) or turns.has(tag) or @lesson.places.has(ribbon.from)) {
      turns[tag] = turns.size
    }
  }

  turns
}

// The color of the curves at this card.
fn Handout.curve_color(self, place: Place, turns: Turns) -> Text {
  claim (result == drawing.lesson_color) == @lesson.places.has(place)

  if @lesson.places.has(place) { return drawing.lesson_color }
  turn = turns.get(story.episode(@books, place).tag) else panic("every curve's tag has a turn")
  drawing.curve_colors[turn % drawing.curve_colors.size]
}

// Returns the ribbons from back to front.
fn Handout.strands(self, turns: Turns) -> List<Strand> {
  proved require holds_every_card(@chart) and is_in_rows(@chart)
  claim is_permutation(result.map(strand => strand.ribbon), @ribbons)
  claim every strand in result {
    (strand.stroke.color == drawing.lesson_color) == @lesson.places.has(strand.ribbon.from)
  }

  // The claims on thinning go by these.
  claim every strand in result {
    strand.is_lesson == @lesson.places.has(strand.ribbon.from)
      and strand.is_level == @chart.is_level(strand.ribbon)
      and strand.stroke.thickness >= 3
  }

  // Ribbons are horizontal at a book's edge, so two that touched there would merge and not cross.
  claim every one in result {
    every other in result {
      tag_at(@books, one.ribbon.from) == tag_at(@books, other.ribbon.from) or stay_apart(one, other)
    }
  }

  var strands = List<Strand>(), router = Router.new()
  for ribbon in @ribbons {
    invariant every strand in strands { fits_its_crossings(strand, @books, @chart, router) }

    tag = story.episode(@books, ribbon.from).tag
    points = router.route(@chart, ribbon, tag)
    is_level = @chart.is_level(ribbon)
    is_lesson = @lesson.places.has(ribbon.from)
    color: Text = if is_level and not is_lesson {
      drawing.level_color
    } else {
      @curve_color(ribbon.from, turns)
    }

    thickness = if is_level { 20 } else if is_lesson { lanes.thickest } else { 9 }
    strands.push(Strand {
      ribbon,
      tag,
      points,
      is_level,
      is_lesson,
      stroke: Stroke { color, thickness },
    })
  }

  prove every one in strands {
    every other in strands {
      if tag_at(@books, one.ribbon.from) != tag_at(@books, other.ribbon.from) {
        stay_apart(one, other)
      }
    }
  } by {
    crossings_are_apart(one, other, @books, @chart, router)
  }

  strands.sorted_by(strand => (not strand.is_level, strand.is_lesson))
}

// Its way across the gutter on this book's right.
fn Strand.hop(self, book: Int) -> Hop {
  at = 2 * (book - @ribbon.from.book)
  Hop { tag: @tag, from: @points[at], to: @points[at + 1], is_level: @is_level }
}

// Returns the gutter on each book's right, apart from the last's.
fn gutters_of(chart: Chart, strands: [Strand], page_stubs: [Stub]) -> List<Gutter> {
  var hops = List.filled(chart.columns.size - 1, List<Hop>())
  for strand in strands {
    for book in strand.ribbon.from.book..strand.ribbon.to.book { hops[book].push(strand.hop(book)) }
  }

  stub_edges = stubs.edges(chart, page_stubs)
  List.filled_by(hops.size, book => {
    (left, right) = (chart.columns[book].right(), chart.columns[book + 1].left)
    Gutter.new(
      Side { edge: left, has_stubs: stub_edges.has(left) },
      Side { edge: right, has_stubs: stub_edges.has(right) },
      hops[book],
    )
  })
}

// Its route, with the points that take it across each gutter.
fn Strand.course(self, gutters: [Gutter]) -> List<Point> {
  var points = List<Point>()
  for book in @ribbon.from.book..@ribbon.to.book {
    hop = @hop(book)
    points.push(hop.from)
    points.append(gutters[book].waypoints(hop))
    points.push(hop.to)
  }

  points
}

spec fn share_a_gutter(one: Ribbon, other: Ribbon) -> Bool {
  max(one.from.book, other.from.book) < min(one.to.book, other.to.book)
}

// Makes each curve thin enough for all of its lanes.
fn thinned(strands: [Strand], gutters: [Gutter]) -> List<Strand> {
  // Nothing else changes, and nothing gets thicker, so ribbons stay apart in their gaps.
  claim result.size == strands.size and every at, strand in strands {
    thickness = result[at].stroke.thickness
    result[at] == Strand { ..strand, stroke: Stroke { ..strand.stroke, thickness } }
      and min(3, strand.stroke.thickness) <= thickness <= strand.stroke.thickness
  }

  claim every gold in result {
    every other in result {
      if gold.is_lesson and not gold.is_level and not other.is_level {
        if share_a_gutter(gold.ribbon, other.ribbon) {
          gold.stroke.thickness >= other.stroke.thickness
        }
      }
    }
  }

  // A gold curve limits each gutter that it crosses, which may make another gold one thinner too.
  var limits = List.filled(gutters.size, Thickness(lanes.thickest))
  while strands.first_where(it => it.is_outdone(gutters, limits)) is some(gold) {
    thickness = gold.thickness_in(gutters, limits)
    for book in gold.ribbon.from.book..gold.ribbon.to.book { limits[book] = thickness }
  }

  strands.map(strand => {
    Strand {
      ..strand,
      stroke: Stroke { ..strand.stroke, thickness: strand.thickness_in(gutters, limits) },
    }
  })
}

fn Strand.thickness_in(self, gutters: [Gutter], limits: [Thickness]) -> Int {
  claim min(3, @stroke.thickness) <= result <= @stroke.thickness
  claim @is_level or every book in @ribbon.from.book..@ribbon.to.book {
    book < limits.size and result <= limits[book]
  }

  var thickness = @stroke.thickness
  if @is_level { return thickness }

  for book in @ribbon.from.book..@ribbon.to.book {
    thickness = min(thickness, min(gutters[book].room_for(@tag), limits[book]))
  }

  thickness
}

// It's a gold curve, and one of its gutters allows a thicker one.
fn Strand.is_outdone(self, gutters: [Gutter], limits: [Thickness]) -> Bool {
  claim result or @is_level or not @is_lesson or every book in @ribbon.from.book..@ribbon.to.book {
    book < limits.size and limits[book] <= @thickness_in(gutters, limits)
  }

  if @is_level or not @is_lesson { return false }

  thickness = @thickness_in(gutters, limits)
  limits[@ribbon.from.book..@ribbon.to.book].any(limit => limit > thickness)
}

fn draw_ribbon(points: [Point], stroke: Stroke) -> Html {
  // A white edge shows which of two ribbons is on top.
  edge = curve(points, Stroke { color: "#fff", thickness: stroke.thickness + 3 })
  "<g class=\"ribbon\">\n{edge}{curve(points, stroke)}</g>\n"
}

// Carries a ribbon over the panels' edges to its two cards. The extra pixel hides the seam.
fn draw_ends(chart: Chart, strand: Strand) -> Html {
  Span { x1, y1, x2, y2 } = span_of(chart, strand.ribbon)
  path = "M{x1 + 1} {y1} H{x1 - panel_padding} M{x2 - 1} {y2} H{x2 + panel_padding}"
  """
    <path class="ends" d="{path}" stroke="{strand.stroke.color}" stroke-width="{strand.stroke.thickness}"/>

    """
}

fn draw_panel(column: Column, height: Int) -> Html {
  """
    <rect class="panel" x="{column.left}" y="{-name_height}" width="{column.width}" height="{height + name_height + 2}" rx="8" fill="#ece8df" fill-opacity="0.72"/>

    """
}

fn draw_books(handout: Handout, page_stubs: [Stub]) -> List<Html> {
  var joined = Set.of(handout.ribbons.flat_map(ribbon => [ribbon.from, ribbon.to]))
  joined.extend(page_stubs.map(stub => stub.place))
  var books = List<Html>()
  for book, column in handout.chart.columns {
    name = label(:book, column.left + panel_padding + card_padding, 10 - name_height, column.name)
    var cards = List<Html>()
    for index, card in column.cards {
      place = Place { book, index }
      style = card_style(joined.has(place), handout.lesson.places.has(place))
      cards.push(draw_card(column, card, style))
    }

    books.push("<g class=\"book\">\n{name}{cards}</g>\n")
  }

  books
}

table card_style(is_joined: Bool, is_lesson: Bool) -> CardStyle {
  true  | false => :parallel
  false | false => :unique
  true  | true  => :lesson
  false | true  => :unique_lesson
}

claim every is_joined: Bool, is_lesson: Bool {
  (card_style(is_joined, is_lesson).fill == CardStyle.lesson.fill) == is_lesson
}

fn draw_card(column: Column, card: Card, style: CardStyle) -> Html {
  (left, right) = (column.left + panel_padding, column.right() - panel_padding)
  edge = frame(style, left, card.top, right - left, card.height)
  var top = card.top + card_padding
  var lines: List<Html> = [label(:reference, left + card_padding, top, card.reference)]
  top += Face.reference.line_height
  for line in card.title_lines {
    lines.push(label(:body, left + card_padding, top, line))
    top += Face.body.line_height
  }

  if card.number is some(number) {
    lines.push(
      badge.draw(number, right - card_padding - badge.width(number), card.top + badge_drop)
    )
  }

  "<g class=\"episode {style.name}\">\n{edge}{lines}</g>\n"
}
