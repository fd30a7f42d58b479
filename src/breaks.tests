import ./handout { Handout }
import ./parts
import ./samples { Letter, books_of, generated_books, handout_of }

// They're narrow, so that many notes wrap.
fn notes_of(whole: Handout) -> Notes { Notes.new(whole.chart, 300) }

fn strips_of(whole: Handout, most_rows: RowCount?, room: Int) -> List<Strip> {
  Breaker.new(whole.books, whole.chart, whole.ribbons, notes_of(whole))
    .strips(most_rows, (chart_height, notes_height) => chart_height + notes_height <= room)
}

// Goes by the page that would really be drawn.
fn would_fit(whole: Handout, strip: Strip, room: Int) -> Bool {
  strips = [
    Strip { first: 0, end: strip.first },
    strip,
    Strip { first: strip.end, end: whole.chart.rows_with_cards() },
  ].filter(other => other.first < other.end)
  notes_height = notes_of(whole).draw(strips, min(strip.first, 1)).height
  parts.cut(whole, strip).handout.chart.height + notes_height <= room
}

type Room = Int where 0 <= it <= 800
type FewRows = Int where 1 <= it <= 9

test "a page takes rows until the next wouldn't fit" (
  drawn: List<List<Letter>>,
  most_rows: FewRows?,
  room: Room,
) {
  whole = handout_of(generated_books(drawn))
  limit: RowCount? = if most_rows is some(count) { count } else { none }
  var next = 0
  for strip in strips_of(whole, limit, room) {
    Strip { first, end } = strip
    expect first == next and 1 <= end - first <= (limit else end)
    for shorter in first + 2..=end { expect would_fit(whole, Strip { first, end: shorter }, room) }
    is_last = end == whole.chart.rows_with_cards()
    expect is_last
      or limit == end - first
      or not would_fit(whole, Strip { first, end: end + 1 }, room)
    next = end
  }

  expect next == whole.chart.rows_with_cards()
}

test "a row only fits if the empty rows that its curves need do too" {
  whole = handout_of(books_of("abxcd efxgh x dcxba hgxfe"))
  all_notes = notes_of(whole)
  breaker = Breaker.new(whole.books, whole.chart, whole.ribbons, all_notes)
  room = 5 * 52 + 2 * 37
  expect breaker.strips(none, (height, _) => height <= room) == [Strip { first: 0, end: 5 }]
  expect breaker.strips(none, (height, _) => height < room).map(strip => strip.end) == [4, 5]
}
