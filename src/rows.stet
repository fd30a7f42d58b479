// Gives each episode a row, leaving gaps so that parallels in common order are level.
import ./bands { Bands }
import ./ribbons { Ribbon, are_parallel, is_called_for, tag_at }
import ./runs { Match }
import ./story { Book, Place }

pub spec fn is_rising(rows: [Int]) -> Bool {
  every later in 0..rows.size {
    rows[later] >= 0 and every earlier in 0..later { rows[earlier] < rows[later] }
  }
}

// Every episode has a row, which is below those of the episodes before it in its book.
pub spec fn keeps_order(books: [Book], rows: [List<Int>]) -> Bool {
  rows.size == books.size and every book in 0..books.size {
    rows[book].size == books[book].episodes.size and is_rising(rows[book])
  }
}

// Returns the row of each episode of each book. It works from left to right, leveling each book
// with those before it.
pub fn assign(books: [Book], ribbons: [Ribbon]) -> List<List<Int>> {
  claim keeps_order(books, result)

  var bands = Bands.new(books)
  for book in 1..books.size {
    arriving = ribbons.filter(ribbon => ribbon.to.book == book)
    level_book(edit bands, arriving, assign_bands(books[..book], bands))
  }

  assign_bands(books, bands)
}

// Returns the ribbons whose ends are in different rows.
pub fn curves(ribbons: [Ribbon], rows: [List<Int>]) -> List<Ribbon> {
  ribbons.filter(ribbon => {
    rows[ribbon.from.book][ribbon.from.index] != rows[ribbon.to.book][ribbon.to.index]
  })
}

spec fn row_at(rows: [List<Int>], place: Place) -> Int? {
  if rows.get(place.book) is some(book) { book.get(place.index) } else { none }
}

spec fn has_no_curve(books: [Book], rows: [List<Int>], tag: Text?) -> Bool {
  every ribbon: Ribbon {
    if is_called_for(books, ribbon) and tag_at(books, ribbon.from) == tag {
      row_at(rows, ribbon.from) == row_at(rows, ribbon.to)
    }
  }
}

// Ribbons link a tag's episodes from book to book, so if none is a curve, they're all in one row.
pub proof fn level_throughout(books: [Book], rows: [List<Int>], one: Place, other: Place) {
  spec tag = tag_at(books, one)

  require are_parallel(books, one, other) and has_no_curve(books, rows, tag)

  claim row_at(rows, one) == row_at(rows, other)

  decreases other.book - one.book

  between = books[one.book + 1..other.book]
  if between.find_where(book => book.episodes.any(episode => episode.tag == tag)) is some(at) {
    index = between[at].episodes.find_where(episode => episode.tag == tag) else 0
    middle = Place { book: one.book + 1 + at, index }
    level_throughout(books, rows, one, middle)
    level_throughout(books, rows, middle, other)
  } else {
    prove is_called_for(books, Ribbon { from: one, to: other })
  }
}

// Levels as many as it can of the ribbons into one book. `rows` covers the books to its left.
fn level_book(edit bands: Bands, arriving: [Ribbon], rows: [List<Int>]) {
  // Among the longest runs, this prefers the one that carries on the widest bands.
  widths = arriving.map(ribbon => bands.around(ribbon.from).size)
  base_weight = widths.sum()
  matches = List.filled_by(arriving.size, at => {
    Ribbon { from, to } = arriving[at]
    Match { left: rows[from.book][from.index], right: to.index, weight: base_weight + widths[at] }
  })

  for at in runs.heaviest(matches) { bands.join(arriving[at].from, arriving[at].to) }

  // `rows` also put an order on episodes that no book relates, so the run may have missed some.
  for ribbon in arriving {
    is_alone = bands.around(ribbon.to).size == 1
    if is_alone and bands.can_join(ribbon.from, ribbon.to) { bands.join(ribbon.from, ribbon.to) }
  }
}

// Fills rows from the top. A book only ever adds its next episode, so it keeps its order whatever
// the bands are.
fn assign_bands(books: [Book], bands: Bands) -> List<List<Int>> {
  claim keeps_order(books, result)

  var rows = List.filled(books.size, List<Int>()), row = 0
  while not is_complete(books, rows) {
    invariant every book in 0..rows.size { rises_below(rows[book], row) }

    chosen = next_row(books, bands, rows)
    if not chosen.has(true) { panic("bands are never joined in a cycle") }
    for book in 0..books.size {
      if chosen[book] { rows[book].push(row) }
    }

    row += 1
  }

  rows
}

spec fn rises_below(rows: [Int], limit: Int) -> Bool {
  is_rising(rows) and every row in rows { row < limit }
}

fn is_complete(books: [Book], rows: [List<Int>]) -> Bool {
  every book in 0..books.size { rows[book].size == books[book].episodes.size }
}

// Says which books put their next episode in the next row.
fn next_row(books: [Book], bands: Bands, rows: [List<Int>]) -> List<Bool> {
  var chosen = List.filled(books.size, false), first_free = 0
  for book in 0..books.size {
    index = rows[book].size
    if book < first_free or index == books[book].episodes.size { continue }

    band = bands.around(Place { book, index })
    if band[0].book == book and band.all(member => rows[member.book].size == member.index) {
      for member in band { chosen[member.book] = true }

      // A book that the band passes gets a gap. An episode there would look like part of it.
      first_free = band[band.size - 1].book + 1
    }
  }

  chosen
}
