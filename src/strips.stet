// Cuts a chart into strips of whole rows, one for each printed page.
part of charts

// The rows from `first` up to, but not including, `end`.
pub data Strip { first: Size, end: Size }

// The strips follow one another from the first row, and the last one ends just above row `end`.
pub spec fn are_in_turn(strips: [Strip], end: Int) -> Bool {
  end == (strips.last()?.end else 0) and every at in 0..strips.size {
    strips[at].first < strips[at].end <= end
      and strips[at].first == (if at == 0 { 0 } else { strips[at - 1].end })
      and every earlier in 0..at { strips[earlier].end <= strips[at].first }
  }
}

pub spec fn Chart.ends_above(self, row: Int) -> Bool {
  0 <= row < @gaps.size and every column in @columns {
    every card in column.cards { card.top < @gaps[row] }
  }
}

pub spec fn Chart.is_sound(self) -> Bool {
  holds_every_card(self) and is_in_rows(self) and @gaps.size > 0
}

pub spec fn Chart.is_split_into(self, strips: [Strip]) -> Bool {
  end = strips.last()?.end else 0
  are_in_turn(strips, end) and @ends_above(end)
}

// The card is in the chart, and in one of the strip's rows.
pub spec fn Chart.shows_on(self, strip: Strip, place: Place) -> Bool {
  @has_card(place)
    and strip.first < @gaps.size
    and strip.end < @gaps.size
    and @gaps[strip.first] < @columns[place.book].cards[place.index].top < @gaps[strip.end]
}

// Any rows below these are empty.
pub fn Chart.rows_with_cards(self) -> Size {
  claim if @is_sound() { @ends_above(result) }

  lowest = @columns.filter_map(column => column.cards.last()?.top).max() else return 0
  @gaps.partition_point(gap => gap < lowest)
}

pub fn Chart.is_on(self, strip: Strip, place: Place) -> Bool {
  @gaps[strip.first] < @card(place).top < @gaps[strip.end]
}

pub fn Chart.is_whole_on(self, strip: Strip, ribbon: Ribbon) -> Bool {
  @is_on(strip, ribbon.from) and @is_on(strip, ribbon.to)
}

// How many of a book's cards are above a row.
pub fn Chart.cards_above(self, book: Size, row: Size) -> Size {
  claim result <= @columns[book].cards.size
  claim if @is_sound() and row < @gaps.size {
    every index, card in @columns[book].cards { (index < result) == (card.top < @gaps[row]) }
  }

  @columns[book].cards.partition_point(card => card.top < @gaps[row])
}

pub fn Chart.places_on(self, strip: Strip) -> List<Place> {
  claim if @is_sound() and strip.first <= strip.end < @gaps.size {
    every place: Place { result.has(place) == @shows_on(strip, place) }
  }

  var places = List<Place>()
  for book in 0..@columns.size {
    for index in @cards_above(book, strip.first)..@cards_above(book, strip.end) {
      places.push(Place { book, index })
    }
  }

  places
}

// Which of the strips has this card, counting from 1.
pub fn Chart.page_number(self, strips: [Strip], place: Place) -> Size {
  // Every card is on that page, and on no other.
  claim if @is_sound() and @is_split_into(strips) and @has_card(place) {
    1 <= result <= strips.size
      and every at, strip in strips { @shows_on(strip, place) == (at + 1 == result) }
  }

  strips.partition_point(strip => @gaps[strip.first] < @card(place).top)
}

// The height of the chart that `cut` returns.
pub fn Chart.cut_height(self, strip: Strip, least_gaps: Size) -> Int {
  added = empty_rows(strip.end - strip.first, least_gaps) * empty_row_pitch
  @gaps[strip.end] - @gaps[strip.first] + added
}

// `kept` is the run of cards that starts at `skipped`, moved up to start from the gap at `top`.
// Those are just the cards between `top` and `bottom`.
spec fn is_run_of(kept: [Card], cards: [Card], skipped: Int, top: Int, bottom: Int) -> Bool {
  0 <= skipped <= cards.size - kept.size
    and (every index, card in cards {
      (top < card.top < bottom) == (skipped <= index < skipped + kept.size)
    })
    and every index, card in kept {
      original = cards[skipped + index]
      card.top == original.top - top - row_gap / 2
        and card.height == original.height
        and card.reference == original.reference
        and card.title_lines == original.title_lines
        and card.number == original.number
    }
}

spec fn is_column_of(kept: Column, column: Column, top: Int, bottom: Int) -> Bool {
  kept.name == column.name
    and kept.left == column.left
    and kept.width == column.width
    and any skipped: Int { is_run_of(kept.cards, column.cards, skipped, top, bottom) }
}

// `part` has every column, each with just its cards in the strip's rows, once and in order.
pub spec fn is_cut_from(part: Chart, whole: Chart, strip: Strip) -> Bool {
  strip.first < strip.end < whole.gaps.size
    and part.columns.size == whole.columns.size
    and every book, column in whole.columns {
      is_column_of(part.columns[book], column, whole.gaps[strip.first], whole.gaps[strip.end])
    }
}

// Returns a chart of just these rows, and any empty ones that it needs.
pub fn Chart.cut(self, strip: Strip, least_gaps: Size) -> Chart {
  proved require @is_sound() and strip.first < strip.end < @gaps.size
  claim result.is_sound() and result.gaps.size >= least_gaps
  claim is_cut_from(result, self, strip)

  gaps = cut_gaps(@gaps, strip, least_gaps)
  height = gaps[gaps.size - 1] + row_gap / 2
  var columns = List<Column>()
  for book in 0..@columns.size {
    invariant columns.size == book and every done, column in columns {
      is_column_of(column, @columns[done], @gaps[strip.first], @gaps[strip.end])
        and are_apart(column.cards)
        and fill_rows(column.cards, gaps)
        and lie_within(column.cards, height)
        and every gap in gaps { misses_every_card(gap, column.cards) }
    }

    column = @cut_column(book, strip)
    proof rows_are_clear(column.cards, gaps)
    columns.push(column)
  }

  Chart { columns, gaps, width: @width, height }
}

// `moved` starts with the strip's gaps, moved up so that its first row is at the top.
spec fn starts_with_gaps_of(moved: [Int], gaps: [Int], strip: Strip) -> Bool {
  strip.first < strip.end < gaps.size
    and strip.end - strip.first < moved.size
    and every at in 0..=strip.end - strip.first {
      moved[at] == gaps[strip.first + at] - gaps[strip.first] - row_gap / 2
    }
}

fn cut_gaps(gaps: [Int], strip: Strip, least_gaps: Size) -> List<Int> {
  proved require are_a_row_apart(gaps) and strip.first < strip.end < gaps.size
  claim starts_with_gaps_of(result, gaps, strip) and are_a_row_apart(result)
  claim result.size >= least_gaps

  var moved = gaps[strip.first..strip.end + 1].map(gap => gap - gaps[strip.first] - row_gap / 2)
  for _ in 0..empty_rows(strip.end - strip.first, least_gaps) {
    moved.push(moved[moved.size - 1] + empty_row_pitch)
  }

  moved
}

spec fn fill_rows(cards: [Card], gaps: [Int]) -> Bool {
  every card in cards { fills_a_row(card, gaps) }
}

fn Chart.cut_column(self, book: Size, strip: Strip) -> Column {
  proved require @is_sound() and strip.first < strip.end < @gaps.size and book < @columns.size
  claim is_column_of(result, @columns[book], @gaps[strip.first], @gaps[strip.end])
  claim are_apart(result.cards)
  claim every moved: List<Int> {
    if starts_with_gaps_of(moved, @gaps, strip) { fill_rows(result.cards, moved) }
  }

  column = @columns[book]
  skipped = @cards_above(book, strip.first)
  cards = column.cards[skipped..@cards_above(book, strip.end)].map(card => {
    Card { ..card, top: card.top - @gaps[strip.first] - row_gap / 2 }
  })

  prove is_run_of(cards, column.cards, skipped, @gaps[strip.first], @gaps[strip.end])
  Column { name: column.name, left: column.left, width: column.width, cards }
}

proof fn rows_are_clear(cards: [Card], gaps: [Int]) {
  require are_a_row_apart(gaps) and fill_rows(cards, gaps) and gaps.first() == -row_gap / 2
  claim lie_within(cards, gaps[gaps.size - 1] + row_gap / 2)
  claim every gap in gaps { misses_every_card(gap, cards) }
}
