// Works out where each column and card goes, in pixels. Tops are measured from the first row.
import ./lettering { Face }
import ./story { Book, Episode, Place }

pub const card_padding = 7    // between a card's edge and its text
pub const panel_padding = 10  // between a column's edge and its cards
const usual_text_width = 160
const row_gap = 8
const gutter = 120

pub data Card { top: Int, height: Int, reference: Text, title_lines: List<Text> }

// There's a card for each of the book's episodes.
pub data Column { name: Text, left: Int, width: Int, cards: List<Card> }

pub data Page { columns: List<Column>, width: Int, height: Int }

pub fn Column.right(self) -> Int { @left + @width }

pub fn Page.card(self, place: Place) -> read Card { @columns[place.book].cards[place.index] }

// `rows[book][index]` is the row that an episode goes in. Cards in one row have the same height.
pub fn lay_out(books: [Book], rows: [List<Int>]) -> Page {
  text_widths = books.map(book => text_width(book))
  tops = row_tops(row_heights(books, rows, text_widths))

  var columns = List<Column>()
  for at, book in books {
    left = if columns.last() is some(previous) { previous.right() + gutter } else { 0 }
    width = text_widths[at] + 2 * (card_padding + panel_padding)
    cards = cards_of(book.episodes, rows[at], tops, text_widths[at])
    columns.push(Column { name: book.name, left, width, cards })
  }

  width = if columns.last() is some(last) { last.right() } else { 0 }
  Page { columns, width, height: tops[tops.size - 1] }
}

// A column grows to fit whatever can't be wrapped, so that nothing is cut short.
fn text_width(book: Book) -> Int {
  var width = max(usual_text_width, Face.book.width(book.name))
  for episode in book.episodes {
    width = max(width, Face.reference.width(episode.reference))
    for line in Face.body.wrap(episode.title, width) { width = max(width, Face.body.width(line)) }
  }

  width
}

fn row_heights(books: [Book], rows: [List<Int>], text_widths: [Int]) -> List<Size> {
  var heights = List<Size>()
  for at, book in books {
    for index, episode in book.episodes {
      row = rows[at][index]
      title_height = Face.body.wrap(episode.title, text_widths[at]).size * Face.body.line_height
      if row >= heights.size { heights.grow_to(row + 1, 0) }
      heights[row] = max(heights[row], Face.reference.line_height + title_height + 2 * card_padding)
    }
  }

  heights
}

// Returns the top of each row, and then the end of the last one.
fn row_tops(heights: [Size]) -> List<Int> {
  var tops: List<Int> = [0]
  for row, height in heights { tops.push(tops[row] + height + row_gap) }
  tops
}

fn cards_of(episodes: [Episode], rows: [Int], tops: [Int], width: Int) -> List<Card> {
  var cards = List<Card>()
  for index, episode in episodes {
    row = rows[index]
    cards.push(Card {
      top: tops[row],
      height: tops[row + 1] - tops[row] - row_gap,
      reference: episode.reference,
      title_lines: Face.body.wrap(episode.title, width),
    })
  }

  cards
}
