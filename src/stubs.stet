// A stub is what a page shows of a curve whose other end is on another page.
import markup
import ./drawing { Point, ink }
import ./page { Page, panel_padding }
import ./ribbons { Ribbon }
import ./story { Place }

pub const length = 26  // from the card's side
const half_thickness = 4
const head_width = 18
const head_height = 9
const longest_reach = 22  // from the card's middle to the tip

// The thickest curve can turn this far from a panel's edge, and not touch a stub there.
const clearance = length - panel_padding + 8

// It leaves one side of a card, and points up for an earlier page or down for a later one.
pub data Stub { place: Place, is_on_right: Bool, is_up: Bool }

// It stops short of its card's top and bottom, and so of any curve in the gap there.
pub fn Stub.draw(self, chart: Page, color: Str) -> Html {
  (column, card) = (chart.columns[@place.book], chart.card(@place))
  side = if @is_on_right { column.right() - panel_padding } else { column.left + panel_padding }
  reach = min(card.height / 2 - 4, longest_reach)
  arrow(
    Point { x: side, y: card.middle() },
    across: if @is_on_right { length } else { -length },
    down: if @is_up { -reach } else { reach },
    color: color,
  )
}

// An arrow that goes across, and then bends up or down. Its outline shows it on a doublet's ribbon.
pub fn arrow(start: Point, across: Int, down: Int, color: Str) -> Html {
  (end, tip) = (across.abs(), down.abs())
  (shaft, neck) = (end - head_width / 2, max(tip - head_height, half_thickness))
  corners = [
    (0, -half_thickness),
    (shaft + half_thickness, -half_thickness),
    (shaft + half_thickness, neck),
    (end, neck),
    (shaft, tip),
    (end - head_width, neck),
    (shaft - half_thickness, neck),
    (shaft - half_thickness, half_thickness),
    (0, half_thickness),
  ]
  path = corners.map(((x, y)) => "{start.x + x * across.sign()} {start.y + y * down.sign()}")
  """
    <path class="stub" d="M{path.join(" L")} Z" fill="{color}" stroke="{ink}" stroke-width="1" stroke-linejoin="round"/>

    """
}

// The x of each panel's edge that has a stub.
pub fn edges(chart: Page, stubs: [Stub]) -> Set<Int> {
  Set.of(stubs.map(stub => {
    column = chart.columns[stub.place.book]
    if stub.is_on_right { column.right() } else { column.left }
  }))
}

// Keeps a route straight until it's clear of any stubs at a panel's edge, since a steep curve would
// run through them. Every other point of a route is where it sets out across a gutter.
pub fn steer_clear(points: [Point], chart: Page, ribbon: Ribbon, edges: Set<Int>) -> List<Point> {
  var steered = List<Point>()
  for at, point in points {
    steered.push(point)
    if at % 2 != 0 { continue }

    book = ribbon.from.book + at / 2
    (left, right) = (chart.columns[book].right(), chart.columns[book + 1].left)
    if edges.has(left) { steered.push(Point { x: left + clearance, y: point.y }) }
    if edges.has(right) {
      steered.push(Point { x: right - clearance, y: points[at + 1].y })
    }
  }

  steered
}
