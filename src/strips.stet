// Cuts a chart into strips of whole rows, one for each printed page.
part of page

// The rows from `first` up to, but not including, `end`.
pub data Strip { first: Size, end: Size }

// Any rows below these are empty.
pub fn Page.rows_with_cards(self) -> Size {
  lowest = @columns.filter_map(column => column.cards.last()?.top).max() else return 0
  @gaps.partition_point(gap => gap < lowest)
}

pub fn Page.is_on(self, strip: Strip, place: Place) -> Bool {
  @gaps[strip.first] < @card(place).top < @gaps[strip.end]
}

pub fn Page.is_whole_on(self, strip: Strip, ribbon: Ribbon) -> Bool {
  @is_on(strip, ribbon.from) and @is_on(strip, ribbon.to)
}

// How many of a book's cards are above a row.
pub fn Page.cards_above(self, book: Size, row: Size) -> Size {
  @columns[book].cards.partition_point(card => card.top < @gaps[row])
}

pub fn Page.places_on(self, strip: Strip) -> List<Place> {
  var places = List<Place>()
  for book in 0..@columns.size {
    for index in @cards_above(book, strip.first)..@cards_above(book, strip.end) {
      places.push(Place { book, index })
    }
  }

  places
}

// Which of the strips has this card, counting from 1.
pub fn Page.page_number(self, strips: [Strip], place: Place) -> Size {
  strips.partition_point(strip => @gaps[strip.first] < @card(place).top)
}

// The height of the chart that `cut` returns.
pub fn Page.cut_height(self, strip: Strip, least_gaps: Size) -> Int {
  empty_rows = max(least_gaps - (strip.end - strip.first + 1), 0)
  @gaps[strip.end] - @gaps[strip.first] + empty_rows * (least_row_height + row_gap)
}

// Returns a chart of just these rows, with every column. If there would be fewer than `least_gaps`
// gaps, empty rows are added at the bottom.
pub fn Page.cut(self, strip: Strip, least_gaps: Size) -> Page {
  rise = @gaps[strip.first] + row_gap / 2
  var gaps = @gaps[strip.first..strip.end + 1].map(gap => gap - rise)
  while gaps.size < least_gaps { gaps.push(gaps[gaps.size - 1] + least_row_height + row_gap) }

  var columns = List<Column>()
  for book, column in @columns {
    kept = column.cards[@cards_above(book, strip.first)..@cards_above(book, strip.end)]
    cards = kept.map(card => Card { ..card, top: card.top - rise })
    columns.push(Column { name: column.name, left: column.left, width: column.width, cards })
  }

  Page { columns, gaps, width: @width, height: @cut_height(strip, least_gaps) }
}
