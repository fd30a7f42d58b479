fn book_of(reference: Str, title: Str) -> Book {
  Book { name: "Mark", episodes: [Episode { reference, title }] }
}

test "a long title makes its whole row taller" {
  chart =
    lay_out([book_of("1", "Short"), book_of("1", "Many words ".repeat(9))], [[0], [0]], 0, Map())
  [short, long] = chart.columns.map(column => column.cards[0]) else panic("there are two books")
  expect long.title_lines.size > 2
  expect short.height == long.height and long.height > 15 * long.title_lines.size
}

test "a reference or a word that can't be wrapped makes its column wider" {
  long = "5:1-12;".repeat(12)
  chart =
    lay_out([each(book_of(long, ""), book_of("1", long)), book_of("1", "")], [[0], [0]], 0, Map())
  expect chart.columns[0].width > Face.body.width(long)
  expect chart.columns[0].right() < chart.columns[1].left
}

test "empty rows are only added for the gaps that are missing" {
  (least_gaps, count) = each((0, 2), (2, 2), (3, 3), (4, 4))
  chart = lay_out([book_of("1", "Short")], [[0]], least_gaps, Map())
  expect chart.gaps == [-4, 48, 85, 122][..count] and chart.height == chart.gaps[count - 1] + 4
}

// The first episode has this reference and number, and the second has no number.
fn width_with(reference: Str, number: Int?, other_reference: Str = "1") -> Int {
  episodes = [Episode { reference, tag: "a" }, Episode { reference: other_reference }]
  var numbers = Numbers()
  if number is some(given) { numbers["a"] = given }
  lay_out([Book { name: "Mark", episodes }], [[0, 1]], 0, numbers).columns[0].width
}

test "a column only widens for a badge if its reference would reach it" {
  long = "5:1-12;".repeat(12)
  expect width_with(long, none) < width_with(long, 1) < width_with(long, 100)
  expect width_with("5:1-12", 100) == width_with("5:1-12", none)
  expect width_with("5:1-12", 100, long) == width_with("5:1-12", none, long)
}
