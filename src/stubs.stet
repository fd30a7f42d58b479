// A stub is what a page shows of a curve whose other end is on another page.
import markup
import ./drawing { Point, ink }
import ./charts { Chart, panel_padding }
import ./story { Place }

pub const length = 26  // from the card's side
const half_thickness = 4
const head_width = 18
const head_height = 9
const longest_reach = 22  // from the card's middle to the tip

// How far it sticks out from its panel, with its outline.
pub const overhang = length - panel_padding + 1

// It leaves one side of a card, and points up for an earlier page or down for a later one.
pub data Stub { place: Place, is_on_right: Bool, is_up: Bool }

// It stops short of its card's top and bottom, and so of any curve in the gap there.
pub fn Stub.draw(self, chart: Chart, color: Str) -> Html {
  (column, card) = (chart.columns[@place.book], chart.card(@place))
  side = if @is_on_right { column.right() - panel_padding } else { column.left + panel_padding }
  reach = min(card.height / 2 - 4, longest_reach)
  arrow(
    Point { x: side, y: card.middle() },
    across: if @is_on_right { length } else { -length },
    down: if @is_up { -reach } else { reach },
    color: color,
  )
}

// An arrow that goes across, and then bends up or down. Its outline shows it on a doublet's ribbon.
pub fn arrow(start: Point, across: Int, down: Int, color: Str) -> Html {
  (end, tip) = (across.abs(), down.abs())
  (shaft, neck) = (end - head_width / 2, max(tip - head_height, half_thickness))
  corners = [
    (0, -half_thickness),
    (shaft + half_thickness, -half_thickness),
    (shaft + half_thickness, neck),
    (end, neck),
    (shaft, tip),
    (end - head_width, neck),
    (shaft - half_thickness, neck),
    (shaft - half_thickness, half_thickness),
    (0, half_thickness),
  ]
  path = corners.map(((x, y)) => "{start.x + x * across.sign()} {start.y + y * down.sign()}")
  """
    <path class="stub" d="M{path.join(" L")} Z" fill="{color}" stroke="{ink}" stroke-width="1" stroke-linejoin="round"/>

    """
}

// The x of each panel's edge that has a stub.
pub fn edges(chart: Chart, stubs: [Stub]) -> Set<Int> {
  Set.of(stubs.map(stub => {
    column = chart.columns[stub.place.book]
    if stub.is_on_right { column.right() } else { column.left }
  }))
}
