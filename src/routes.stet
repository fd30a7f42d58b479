// Works out the points that a ribbon goes through, on its way from one card to another.
import ./drawing { Point }
import ./page { Card, Page, are_apart, panel_padding, row_gap }
import ./ribbons { Ribbon }

// Where a ribbon leaves one column's panel, and where it enters the other's.
pub data Span { x1: Int, y1: Int, x2: Int, y2: Int }

pub fn span_of(chart: Page, ribbon: Ribbon) -> Span {
  (from, to) = (chart.card(ribbon.from), chart.card(ribbon.to))
  Span {
    x1: chart.columns[ribbon.from.book].right(),
    y1: from.middle(),
    x2: chart.columns[ribbon.to.book].left,
    y2: to.middle(),
  }
}

spec fn misses_every_card(y: Int, cards: [Card]) -> Bool {
  every card in cards { y < card.top or card.top + card.height < y }
}

// From one point to the next, a ribbon goes straight across a panel's edge, and beside no card.
spec fn crosses_clear(before: Point, after: Point, edge: Int, cards: [Card]) -> Bool {
  before.x < edge < after.x and before.y == after.y and misses_every_card(before.y, cards)
}

// The points cross both edges of each of these books in that way.
spec fn passes_clear(points: [Point], chart: Page, first: Int, end: Int) -> Bool {
  every book in first..end {
    at = 1 + 4 * (book - first)
    at + 3 < points.size
      and chart.columns.get(book) is some(column)
      and crosses_clear(points[at], points[at + 1], column.left, column.cards)
      and crosses_clear(points[at + 2], points[at + 3], column.left + column.width, column.cards)
  }
}

// Returns the ribbon's start, two points for each edge of each book that it passes, and its end.
// If it crossed an edge beside a card, it could run into the end of that card's own ribbon, and so
// seem to join the card.
pub fn of(chart: Page, ribbon: Ribbon) -> List<Point> {
  proved require every column in chart.columns { are_apart(column.cards) }
  claim passes_clear(result, chart, ribbon.from.book + 1, ribbon.to.book)

  span = span_of(chart, ribbon)
  var points: List<Point> = [Point { x: span.x1, y: span.y1 }]
  for book in ribbon.from.book + 1..ribbon.to.book {
    column = chart.columns[book]
    points.extend(crossing(span, column.left, column.cards))
    points.extend(crossing(span, column.right(), column.cards))
  }

  points.push(Point { x: span.x2, y: span.y2 })
  points
}

// Crosses a panel's edge as near as it can to the straight line between the ribbon's ends.
fn crossing(span: Span, edge: Int, cards: [Card]) -> [Point; 2] {
  proved require are_apart(cards)
  claim crosses_clear(result[0], result[1], edge, cards)

  Span { x1, y1, x2, y2 } = span
  y = nearest_gap(cards, y1 + (y2 - y1) * (edge - x1) / (x2 - x1))
  [Point { x: edge - panel_padding, y }, Point { x: edge + panel_padding, y }]
}

fn nearest_gap(cards: [Card], y: Int) -> Int {
  proved require are_apart(cards)
  claim misses_every_card(result, cards)

  for card in cards {
    (above, below) = (card.top - row_gap / 2, card.top + card.height + row_gap / 2)
    if above < y < below {
      return if y <= card.middle() { above } else { below }
    }
  }

  y
}
