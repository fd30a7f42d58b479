// The sizes, shapes and colors that the handout's parts share.
import markup
import ./lettering { Face }

pub const narrowest = 560  // leaves room for the header and the legend when there are few books

pub const ink = "#22282f"
pub const lesson_color = "#f2b705"
pub const level_color = "#b4cbe0"

// How thick a ribbon is when it has room. Only curves are ever thinned.
pub const level_thickness = 20
pub const gold_curve_thickness = 14
pub const plain_curve_thickness = 9

// Curved ribbons take these in turn, so that the eye can follow one where they cross.
pub const curve_colors: List<Text> = [
  "#c8553d", "#7b5ea7", "#23867f", "#c2518d", "#8a6a3b", "#3565b0",
]

// The lesson has a thick edge as well as a color, so that it survives a photocopier.
pub table CardStyle | fill: Str | stroke: Str | stroke_width: Int | dashes: Str {
  parallel          | "#fff"    | "#6f8aa3"   | 1                 | "none"
  unique            | "#e6f2dc" | "#5c8447"   | 1                 | "4 3"
  lesson            | "#ffe58a" | "#9a6700"   | 3                 | "none"
  unique_lesson     | "#ffe58a" | "#9a6700"   | 3                 | "7 3"
}

pub fn frame(style: CardStyle, left: Int, top: Int, width: Int, height: Int) -> Html {
  """
    <rect x="{left}" y="{top}" width="{width}" height="{height}" rx="4" fill="{style.fill}" stroke="{style.stroke}" stroke-width="{style.stroke_width}" stroke-dasharray="{style.dashes}"/>

    """
}

pub data Stroke { color: Text, thickness: Int }

// A curve is horizontal at a point, unless it's upright there.
pub data Point { x: Int, y: Int, is_upright: Bool = false }

// The control point that takes a curve out of this point, on its way to or from the other.
fn Point.handle(self, other: Point) -> Text {
  if @is_upright { "{@x} {(@y + other.y) / 2}" } else { "{(@x + other.x) / 2} {@y}" }
}

pub fn curve(points: [Point], stroke: Stroke) -> Html {
  var path = "M{points[0].x} {points[0].y}"
  for at in 1..points.size {
    (from, to) = (points[at - 1], points[at])
    path.add(" C{from.handle(to)} {to.handle(from)} {to.x} {to.y}")
  }

  """
    <path d="{path}" fill="none" stroke="{stroke.color}" stroke-width="{stroke.thickness}"/>

    """
}

// One line of text, with its spaces as they were typed.
pub fn label(face: Face, left: Int, top: Int, text: Str) -> Html {
  weight = if face.is_bold { 700 } else { 400 }
  """
    <text x="{left}" y="{top + face.size}" font-size="{face.size}" font-weight="{weight}" xml:space="preserve">{text}</text>

    """
}
