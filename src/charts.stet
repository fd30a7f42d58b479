// The chart is the columns and their cards. This works out where each goes, in pixels. Tops are
// measured from the first row.
part strips

import ./badge
import ./lettering { Face }
import ./numbers { Numbers }
import ./ribbons { Ribbon, is_in, tag_at }
import ./rows { is_rising, keeps_order }
import ./story { Book, Episode, Place }

pub const card_padding = 7    // between a card's edge and its text
pub const panel_padding = 10  // between a column's edge and its cards
pub const name_height = 42    // the part of a column that's above its first row
const usual_text_width = 160
const badge_gap = 8  // the least space between a reference and its badge
const row_gap = 8
const least_row_height = Face.reference.line_height + 2 * card_padding  // a card with no title
const empty_row_pitch = least_row_height + row_gap  // from the gap above it to the one below
const gutter_width = 120

// Even an empty row is this tall, or the curves in the gaps above and below it would touch.
type RowHeight = Int where it >= least_row_height

pub data Card {
  top: Int,
  height: Int,
  reference: Text,
  title_lines: List<Text>,
  number: Int? = none,
}

// There's a card for each of the book's episodes.
pub data Column { name: Text, left: Int, width: Int, cards: List<Card> }

// `gaps` are where a curve may pass: above each row, and below the last.
pub data Chart { columns: List<Column>, gaps: List<Int>, width: Int, height: Int }

// Where a ribbon meets the card.
pub fn Card.middle(self) -> Int {
  claim if @height >= 0 { @top <= result <= @top + @height }

  @top + @height / 2
}

pub fn Column.right(self) -> Int { @left + @width }

pub fn Chart.card(self, place: Place) -> read Card { @columns[place.book].cards[place.index] }

// As in "Mark 4:35-41".
pub fn Chart.reading(self, place: Place) -> Text {
  "{@columns[place.book].name} {@card(place).reference}"
}

pub spec fn Chart.has_card(self, place: Place) -> Bool {
  place.book < @columns.size and place.index < @columns[place.book].cards.size
}

pub spec fn Chart.number_at(self, place: Place) -> Int? {
  if @has_card(place) { @columns[place.book].cards[place.index].number } else { none }
}

pub fn Chart.has_numbers(self) -> Bool {
  @columns.any(column => column.cards.any(card => card.number is not none))
}

pub fn Chart.is_level(self, ribbon: Ribbon) -> Bool {
  @card(ribbon.from).top == @card(ribbon.to).top
}

// There's a card for each episode, with its reference, and wholly below all the earlier ones.
spec fn shows_in_order(cards: [Card], episodes: [Episode]) -> Bool {
  cards.size == episodes.size and every later in 0..cards.size {
    cards[later].reference == episodes[later].reference
      and cards[later].height >= 0
      and every earlier in 0..later {
        cards[earlier].top + cards[earlier].height < cards[later].top
      }
  }
}

pub spec fn shows(columns: [Column], books: [Book]) -> Bool {
  columns.size == books.size and every at in 0..books.size {
    columns[at].name == books[at].name and shows_in_order(columns[at].cards, books[at].episodes)
  }
}

spec fn lie_within(cards: [Card], height: Int) -> Bool {
  every card in cards { 0 <= card.top and card.top + card.height <= height }
}

spec fn are_apart(cards: [Card]) -> Bool {
  every later in 0..cards.size {
    cards[later].height >= 0 and every earlier in 0..later {
      cards[earlier].top + cards[earlier].height + row_gap <= cards[later].top
    }
  }
}

// Every column has room for a card between its edges, and is wholly right of the earlier ones.
spec fn are_side_by_side(columns: [Column]) -> Bool {
  every later in 0..columns.size {
    columns[later].left >= 0
      and columns[later].width > 2 * panel_padding
      and every earlier in 0..later {
        columns[earlier].left + columns[earlier].width < columns[later].left
      }
  }
}

pub spec fn misses_every_card(y: Int, cards: [Card]) -> Bool {
  every card in cards { y < card.top or card.top + card.height < y }
}

// No column or card covers another, or sticks out of the chart, and no card is in a gap.
pub spec fn holds_every_card(chart: Chart) -> Bool {
  are_side_by_side(chart.columns) and every column in chart.columns {
    column.left + column.width <= chart.width
      and lie_within(column.cards, chart.height)
      and are_apart(column.cards)
      and every gap in chart.gaps { misses_every_card(gap, column.cards) }
  }
}

spec fn fills_row(card: Card, row: Int, gaps: [Int]) -> Bool {
  0 <= row < gaps.size - 1
    and card.top == gaps[row] + row_gap / 2
    and card.top + card.height == gaps[row + 1] - row_gap / 2
}

spec fn fills_a_row(card: Card, gaps: [Int]) -> Bool {
  any row: Int { fills_row(card, row, gaps) }
}

spec fn are_a_row_apart(gaps: [Int]) -> Bool {
  every later in 0..gaps.size {
    every earlier in 0..later { gaps[earlier] + least_row_height + row_gap <= gaps[later] }
  }
}

// There's room for a card between any two gaps, and each card reaches from one gap to the next.
pub spec fn is_in_rows(chart: Chart) -> Bool {
  are_a_row_apart(chart.gaps) and every column in chart.columns {
    every card in column.cards { fills_a_row(card, chart.gaps) }
  }
}

// A card's middle is half a row from any gap, and a whole row from that of a card in another row.
pub proof fn middles_are_clear(chart: Chart, one: Place, other: Place) {
  require is_in_rows(chart) and chart.has_card(one) and chart.has_card(other)

  spec card = chart.card(one)
  spec other_card = chart.card(other)
  spec pitch = least_row_height + row_gap
  claim every gap in chart.gaps { (card.middle() - gap).abs() >= pitch / 2 }
  claim if card.top == other_card.top {
    card.height == other_card.height
  } else {
    (card.middle() - other_card.middle()).abs() >= pitch
  }
}

// Two books have both matches, and one has `first` earlier while the other doesn't.
pub spec fn disagree(books: [Book], first: Ribbon, second: Ribbon) -> Bool {
  is_in(books, first.from)
    and is_in(books, first.to)
    and is_in(books, second.from)
    and is_in(books, second.to)
    and first.from.book == second.from.book
    and first.to.book == second.to.book
    and first.from.index < second.from.index
    and first.to.index >= second.to.index
}

// How many empty rows go under a chart's others, so that it has at least `least_gaps` gaps.
fn empty_rows(row_count: Size, least_gaps: Size) -> Size { max(least_gaps - (row_count + 1), 0) }

// `rows[book][index]` is the row that an episode goes in. Cards in one row have the same height.
pub fn lay_out(books: [Book], rows: [List<Int>], least_gaps: Size, numbers: Numbers) -> Chart {
  proved require keeps_order(books, rows)
  claim shows(result.columns, books)
  claim result.is_sound()
  claim result.gaps.size >= least_gaps
  claim every first: Ribbon, second: Ribbon {
    if disagree(books, first, second) { not (result.is_level(first) and result.is_level(second)) }
  }

  claim every place: Place {
    if is_in(books, place) {
      result.number_at(place) == numbers.get(tag_at(books, place))
        and fills_row(result.card(place), rows[place.book][place.index], result.gaps)
    }
  }

  text_widths = books.map(book => text_width(book, numbers))
  var heights = row_heights(books, rows, text_widths)
  heights.grow_by(empty_rows(heights.size, least_gaps), least_row_height)
  tops = row_tops(heights)
  gaps = tops.map(top => top - row_gap / 2)

  var columns = List<Column>()
  for at, book in books {
    invariant every done in 0..columns.size {
      every index, card in columns[done].cards {
        index < rows[done].size
          and fills_row(card, rows[done][index], gaps)
          and card.number == numbers.get(books[done].episodes[index].tag)
      }
    }

    left = if columns.last() is some(previous) { previous.right() + gutter_width } else { 0 }
    width = text_widths[at] + 2 * (card_padding + panel_padding)
    cards = cards_of(book.episodes, rows[at], tops, text_widths[at], numbers)
    columns.push(Column { name: book.name, left, width, cards })
  }

  width = if columns.last() is some(last) { last.right() } else { 0 }
  Chart { columns, gaps, width, height: tops[tops.size - 1] }
}

// A column grows to fit whatever can't be wrapped, so that nothing is cut short or covered.
fn text_width(book: Book, numbers: Numbers) -> Int {
  claim result >= usual_text_width

  var width = max(usual_text_width, Face.book.width(book.name))
  for episode in book.episodes {
    badge_room = if numbers.get(episode.tag) is some(number) {
      badge_gap + badge.width(number)
    } else {
      0
    }

    width = max(width, Face.reference.width(episode.reference) + badge_room)
    for line in Face.body.wrap(episode.title, width) { width = max(width, Face.body.width(line)) }
  }

  width
}

fn row_heights(books: [Book], rows: [List<Int>], text_widths: [Int]) -> List<RowHeight> {
  var heights = List<RowHeight>()
  for at, book in books {
    for index, episode in book.episodes {
      row = rows[at][index]
      title_height = Face.body.wrap(episode.title, text_widths[at]).size * Face.body.line_height
      if row >= heights.size { heights.grow_to(row + 1, least_row_height) }
      heights[row] = max(heights[row], least_row_height + title_height)
    }
  }

  heights
}

spec fn is_spaced(tops: [Int]) -> Bool {
  every later in 0..tops.size {
    tops[later] >= 0
      and every earlier in 0..later { tops[earlier] + least_row_height + row_gap <= tops[later] }
  }
}

// Returns the top of each row, and then the end of the last one.
fn row_tops(heights: [RowHeight]) -> List<Int> {
  claim is_spaced(result) and result.size == heights.size + 1

  var tops: List<Int> = [0]
  for row, height in heights { tops.push(tops[row] + height + row_gap) }

  tops
}

fn cards_of(
  episodes: [Episode],
  rows: [Int],
  tops: [Int],
  width: Int,
  numbers: Numbers,
) -> List<Card> {
  proved require rows.size == episodes.size and is_rising(rows) and is_spaced(tops)
  claim shows_in_order(result, episodes) and are_apart(result)
  claim if tops.last() is some(end) { lie_within(result, end) }
  claim every index, card in result {
    row = rows[index]
    card.number == numbers.get(episodes[index].tag)
      and row + 1 < tops.size
      and card.top == tops[row]
      and card.top + card.height + row_gap == tops[row + 1]
  }

  claim every top in tops { misses_every_card(top - row_gap / 2, result) }

  var cards = List<Card>()
  for index, episode in episodes {
    row = rows[index]
    cards.push(Card {
      top: tops[row],
      height: tops[row + 1] - tops[row] - row_gap,
      reference: episode.reference,
      title_lines: Face.body.wrap(episode.title, width),
      number: numbers.get(episode.tag),
    })
  }

  cards
}
