import ./ribbons as joining
import ./samples { Letter, books_of, common_length, generated_books }

fn rows_of(words: Str) -> List<List<Int>> {
  books = books_of(words)
  assign(books, joining.find(books))
}

fn is_level(rows: [List<Int>], ribbon: Ribbon) -> Bool {
  rows[ribbon.from.book][ribbon.from.index] == rows[ribbon.to.book][ribbon.to.index]
}

test "gaps level the common order" { expect rows_of("a..b .ab") == [[1, 2, 3, 4], [0, 1, 4]] }
test "unrelated episodes sit side by side" { expect rows_of(".. ...") == [[0, 1], [0, 1, 2]] }
test "a moved episode gives way to the run" { expect rows_of("xab abx") == [[0, 1, 2], [1, 2, 3]] }
test "a doublet is level where it fits" { expect rows_of("bac abac") == [[1, 2, 3], [0, 1, 2, 3]] }

test "a book that a level ribbon passes has a gap there" {
  expect rows_of("a .. a") == [[0], [1, 2], [0]]
}

test "three books that disagree in a circle aren't all leveled" {
  books = books_of("ab bc ca")
  ribbons = joining.find(books)
  rows = assign(books, ribbons)
  expect ribbons.count(ribbon => is_level(rows, ribbon)) == 2
}

test "episodes that the earlier books don't relate follow a later book's order" {
  expect rows_of("ab cd cdab") == [[2, 3], [0, 1], [0, 1, 2, 3]]
}

test "of two equal runs, the one that carries on a band is level" {
  expect rows_of("a ab ba") == [[1], [1, 2], [0, 1]]
  expect rows_of("a ba ab") == [[1], [0, 1], [1, 2]]
}

test "two books are leveled on a longest common run" (left: List<Letter>, right: List<Letter>) {
  books = generated_books([left, right])
  ribbons = joining.find(books)
  rows = assign(books, ribbons)
  expected = if books.size == 2 { common_length(books[0], books[1]) } else { 0 }
  expect ribbons.count(ribbon => is_level(rows, ribbon)) == expected
}

test "no level ribbon runs behind an episode" (drawn: List<List<Letter>>) {
  books = generated_books(drawn)
  ribbons = joining.find(books)
  rows = assign(books, ribbons)
  for ribbon in ribbons.filter(ribbon => is_level(rows, ribbon)) {
    row = rows[ribbon.from.book][ribbon.from.index]
    for passed in ribbon.from.book + 1..ribbon.to.book { expect not rows[passed].has(row) }
  }
}

// Pushes episodes down until each book is in order and these ribbons are level. If that needs more
// rows than there are episodes, it would never end.
fn can_all_be_level(books: [Book], ribbons: [Ribbon]) -> Bool {
  var rows = books.map(book => List.filled(book.episodes.size, 0))
  limit = books.sum(book => book.episodes.size)
  while not rows.any(book => book.any(row => row > limit)) {
    for edit book in rows {
      for at in 1..book.size { book[at] = max(book[at], book[at - 1] + 1) }
    }

    if ribbons.all(ribbon => is_level(rows, ribbon)) { return true }
    for ribbon in ribbons {
      Ribbon { from, to } = ribbon
      lower = max(rows[from.book][from.index], rows[to.book][to.index])
      rows[from.book][from.index] = lower
      rows[to.book][to.index] = lower
    }
  }

  false
}

test "a ribbon only curves if it can't be level with the rest" (drawn: List<List<Letter>>) {
  books = generated_books(drawn)
  ribbons = joining.find(books)
  rows = assign(books, ribbons)
  level = ribbons.filter(ribbon => is_level(rows, ribbon))
  expect can_all_be_level(books, level)
  for ribbon in ribbons {
    if not is_level(rows, ribbon) { expect not can_all_be_level(books, level + [ribbon]) }
  }
}
