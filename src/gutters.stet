// Builds the gutters between the columns from the strands that cross them.
import ./charts { Chart }
import ./drawing { Point }
import ./lanes { Gutter, Side }
import ./routes { Hop }
import ./strands { Strand }
import ./stubs { Stub }

// Returns the gutter on each book's right, apart from the last's.
pub fn gutters_of(chart: Chart, strands: [Strand], page_stubs: [Stub]) -> List<Gutter> {
  var hops = List.filled(chart.columns.size - 1, List<Hop>())
  for strand in strands {
    for book in strand.ribbon.from.book..strand.ribbon.to.book { hops[book].push(strand.hop(book)) }
  }

  stub_edges = stubs.edges(chart, page_stubs)
  List.filled_by(hops.size, book => {
    (left, right) = (chart.columns[book].right(), chart.columns[book + 1].left)
    Gutter.new(
      Side { edge: left, has_stubs: stub_edges.has(left) },
      Side { edge: right, has_stubs: stub_edges.has(right) },
      hops[book],
    )
  })
}

// The strand's route, with the points that take it across each gutter.
pub fn course_of(strand: Strand, gutters: [Gutter]) -> List<Point> {
  var points = List<Point>()
  for book in strand.ribbon.from.book..strand.ribbon.to.book {
    hop = strand.hop(book)
    points.push(hop.from)
    points.append(gutters[book].waypoints(hop))
    points.push(hop.to)
  }

  points
}
