// Works out a ribbon's route from one card to another. That's a hop over each gutter on the way,
// from left to right. Between two hops, it goes straight across behind a book.
import ./drawing { Point }
import ./charts { Card, Chart, Column, holds_every_card, misses_every_card, panel_padding }
import ./ribbons { Ribbon }
import ./story { Book }

// Where a ribbon enters a gutter on the left, and where it leaves on the right. On each side, two
// tags never have the same height.
pub data Hop { tag: Text?, from: Point, to: Point, is_level: Bool }

// Where a ribbon leaves one column's panel, and where it enters the other's.
pub data Span { x1: Int, y1: Int, x2: Int, y2: Int }

pub fn span_of(chart: Chart, ribbon: Ribbon) -> Span {
  (from, to) = (chart.card(ribbon.from), chart.card(ribbon.to))
  Span {
    x1: chart.columns[ribbon.from.book].right(),
    y1: from.middle(),
    x2: chart.columns[ribbon.to.book].left,
    y2: to.middle(),
  }
}

spec fn is_beside(point: Point, edge: Int, card: Card) -> Bool {
  point.x == edge and card.top <= point.y <= card.top + card.height
}

// From one point to the next, a ribbon goes straight across a whole panel, and beside no card.
spec fn crosses_clear(before: Point, after: Point, column: Column) -> Bool {
  before.x < column.left
    and column.left + column.width < after.x
    and before.y == after.y
    and misses_every_card(before.y, column.cards)
}

// From each hop to the next, it crosses one of these books in that way.
spec fn passes_clear(hops: [Hop], chart: Chart, first: Int, end: Int) -> Bool {
  every book in first..end {
    at = book - first
    at + 1 < hops.size
      and chart.columns.get(book) is some(column)
      and crosses_clear(hops[at].to, hops[at + 1].from, column)
  }
}

// How far down a ribbon's route is at a book that it passes. Side 0 is the left, and 1 the right.
pub spec fn height_at(hops: [Hop], ribbon: Ribbon, book: Int, side: Int) -> Int {
  after = book - ribbon.from.book
  if side == 0 { hops.get(after - 1)?.to.y else 0 } else { hops.get(after)?.from.y else 0 }
}

// A chart needs a gap for each tag that curves past one book.
pub fn gaps_needed(books: [Book], curves: [Ribbon]) -> Size {
  var passing = List.filled(books.size, Set<Text?>())
  for curve in curves {
    tag = story.episode(books, curve.from).tag
    for book in curve.from.book + 1..curve.to.book { passing[book].add(tag) }
  }

  passing.map(tags => tags.size).max() else 0
}

// Keeps curves with different tags in different gaps. In one gap they would merge, and so seem to
// join episodes that aren't parallel. Both fields go by the x of a panel's left edge.
pub type Router { gap_of: Map<(Int, Text?), Int>, taken: Set<(Int, Int)> }
  claim every key, gap in @gap_of { @taken.has((key.0, gap)) }
  claim every edge: Int, one: Text?, other: Text? {
    if @gap_of.get((edge, one)) is some(gap) and @gap_of.get((edge, other)) == gap { one == other }
  }

pub fn Router.new() -> Router { Router { gap_of: Map(), taken: Set() } }

spec fn Router.keeps_gaps_of(self, earlier: Router) -> Bool {
  every key, gap in earlier.gap_of { @gap_of.get(key) == gap }
}

spec fn Router.gave_gap_to(self, tag: Text?, edge: Int, y: Int, gaps: [Int]) -> Bool {
  @gap_of.get((edge, tag)) is some(gap) and gaps.get(gap) == y
}

// A level ribbon passes each book at its own cards' height, and a curve through its tag's gaps.
pub spec fn Router.gave_crossings_to(
  self,
  chart: Chart,
  ribbon: Ribbon,
  tag: Text?,
  hops: [Hop],
) -> Bool {
  chart.has_card(ribbon.from)
    and chart.has_card(ribbon.to)
    and every book in ribbon.from.book + 1..ribbon.to.book {
      column = chart.columns[book]
      (left, right) = (height_at(hops, ribbon, book, 0), height_at(hops, ribbon, book, 1))
      y = chart.card(ribbon.from).middle()
      if y == chart.card(ribbon.to).middle() {
        left == y and right == y and misses_every_card(y, column.cards)
      } else {
        left == right and @gave_gap_to(tag, column.left, left, chart.gaps)
      }
    }
}

// If a ribbon crossed a panel's edge beside a card, it could run into the end of that card's own
// ribbon, and so seem to join the card.
pub fn Router.route(edit self, chart: Chart, ribbon: Ribbon, tag: Text?) -> List<Hop> {
  proved require holds_every_card(chart)
  claim passes_clear(result, chart, ribbon.from.book + 1, ribbon.to.book)
  claim @gave_crossings_to(chart, ribbon, tag, result) and @keeps_gaps_of(old self)

  // It starts beside one of the ribbon's own cards, and ends beside the other.
  spec from = chart.columns[ribbon.from.book]
  spec to = chart.columns[ribbon.to.book]
  claim is_beside(result[0].from, from.left + from.width, from.cards[ribbon.from.index])
  claim is_beside(result[result.size - 1].to, to.left, to.cards[ribbon.to.index])

  span = span_of(chart, ribbon)
  is_level = chart.is_level(ribbon)
  var hops = List<Hop>(), start = Point { x: span.x1, y: span.y1 }
  for book in ribbon.from.book + 1..ribbon.to.book {
    sides = @crossing(span, tag, chart.columns[book], chart.gaps)
    hops.push(Hop { tag, from: start, to: sides[0], is_level })
    start = sides[1]
  }

  hops.push(Hop { tag, from: start, to: Point { x: span.x2, y: span.y2 }, is_level })
  hops
}

// Crosses a panel as near as it can to the straight line between the ribbon's ends. It keeps to one
// height all the way, so no two tags can meet behind a book.
fn Router.crossing(edit self, span: Span, tag: Text?, column: Column, gaps: [Int]) -> [Point; 2] {
  proved require every gap in gaps { misses_every_card(gap, column.cards) }
  claim crosses_clear(result[0], result[1], column) and @keeps_gaps_of(old self)
  claim if span.y1 == span.y2 {
    result[0].y == span.y1
  } else {
    @gave_gap_to(tag, column.left, result[0].y, gaps)
  }

  Span { x1, y1, x2, y2 } = span
  var y = y1 + (y2 - y1) * (column.left + column.width / 2 - x1) / (x2 - x1)
  if y1 != y2 {
    nearest = gaps.find_min_by(gap => (gap - y).abs()) else panic("every chart has a gap")
    y = gaps[@take_gap(tag, column.left, nearest, gaps.size)]
  } else if column.cards.any(card => card.top <= y <= card.top + card.height) {
    panic("a book has no card where a level ribbon passes it")
  }

  [Point { x: column.left - panel_padding, y }, Point { x: column.right() + panel_padding, y }]
}

// A tag takes one gap, even for a doublet.
fn Router.take_gap(edit self, tag: Text?, edge: Int, wanted: Int, count: Int) -> Int {
  claim @gap_of.get((edge, tag)) == result and @keeps_gaps_of(old self)

  if @gap_of.get((edge, tag)) is some(gap) { return gap }

  gap = @nearest_free(edge, wanted, count) else panic("a chart has the gaps that its curves need")
  @gap_of[(edge, tag)] = gap
  @taken.add((edge, gap))
  gap
}

fn Router.nearest_free(self, edge: Int, wanted: Int, count: Int) -> Int? {
  require 0 <= wanted < count
  claim if result is some(gap) {
    0 <= gap < count and not @taken.has((edge, gap))
  } else {
    every gap in 0..count { @taken.has((edge, gap)) }
  }

  for distance in 0..count {
    invariant every gap in 0..count {
      if wanted - distance < gap < wanted + distance { @taken.has((edge, gap)) }
    }

    for gap in [wanted - distance, wanted + distance] {
      if 0 <= gap < count and not @taken.has((edge, gap)) { return gap }
    }
  }

  none
}
