// Decides which rows go on each page. It knows nothing of the lesson, so that can't move a break.
import ./notes { Notes }
import ./charts { Chart, Strip, are_in_turn }
import ./ribbons { Ribbon }
import ./routes
import ./story { Book, Place }

pub type RowCount = Int where it >= 1, "has to be at least 1"

// `curves_at` has each curve under its lower end.
pub type Breaker {
  books: [Book],
  chart: read Chart,
  notes: read Notes,
  curves_at: Map<Place, List<Ribbon>>,
}

pub fn Breaker.new(books: [Book], chart: Chart, ribbons: [Ribbon], notes: Notes) -> Breaker {
  var curves_at = Map<Place, List<Ribbon>>()
  for curve in ribbons.filter(ribbon => not chart.is_level(ribbon)) {
    is_falling = chart.card(curve.from).top < chart.card(curve.to).top
    curves_at.get_or_insert(if is_falling { curve.to } else { curve.from }, []).push(curve)
  }

  Breaker { books, chart, notes, curves_at }
}

// Returns each page's rows. `fits` says whether a page has room for its chart's and its notes'
// heights.
pub fn Breaker.strips(self, most_rows: RowCount?, fits: fn(Int, Int) -> Bool) -> List<Strip> {
  claim if @chart.is_sound() { @chart.is_split_into(result) }
  claim if most_rows is some(most) {
    every strip in result { strip.end - strip.first <= most }
  }

  row_count = @chart.rows_with_cards()
  var strips = List<Strip>(), first: Size = 0
  while first < row_count {
    invariant first <= row_count and are_in_turn(strips, first)

    left = row_count - first
    end = @end_of_page(first, first + min(left, most_rows else left), fits)
    strips.push(Strip { first, end })
    first = end
  }

  strips
}

// Returns the first row that doesn't fit, or else `limit`. A page always takes one row.
fn Breaker.end_of_page(self, first: Size, limit: Size, fits: fn(Int, Int) -> Bool) -> Size {
  claim if first < limit { first < result <= limit }

  var curves = List<Ribbon>(), note_heights = Map<Int, Int>()
  for row in first..limit {
    strip = Strip { first, end: row + 1 }
    for place in @chart.places_on(Strip { first: row, end: row + 1 }) {
      if @chart.card(place).number is some(number) {
        note_heights[number] = @notes.height(number, strip)
      }

      if @curves_at.get(place) is some(ending) {
        curves.append(ending.filter(curve => @chart.is_whole_on(strip, curve)))
      }
    }

    chart_height = @chart.cut_height(strip, routes.gaps_needed(@books, curves))
    if row > first and not fits(chart_height, note_heights.values().sum()) { return row }
  }

  limit
}
