// The shapes and colors that the handout's parts share.
import markup
import ./lettering { Face }

pub const ink = "#22282f"

// The lesson has a thick edge as well as a color, so that it survives a photocopier.
pub table CardStyle | fill: Str | stroke: Str | stroke_width: Int | dashes: Str {
  parallel          | "#fff"    | "#6f8aa3"   | 1                 | "none"
  unique            | "#e6f2dc" | "#5c8447"   | 1                 | "4 3"
  lesson            | "#ffe58a" | "#9a6700"   | 3                 | "none"
  unique_lesson     | "#ffe58a" | "#9a6700"   | 3                 | "7 3"
}

pub fn frame(style: CardStyle, left: Int, top: Int, width: Int, height: Int) -> Html {
  """
    <rect x="{left}" y="{top}" width="{width}" height="{height}" rx="4" fill="{style.fill}" stroke="{style.stroke}" stroke-width="{style.stroke_width}" stroke-dasharray="{style.dashes}"/>

    """
}

// One line of text, with its spaces as they were typed.
pub fn label(face: Face, left: Int, top: Int, text: Str) -> Html {
  weight = if face.is_bold { 700 } else { 400 }
  """
    <text x="{left}" y="{top + face.size}" font-size="{face.size}" font-weight="{weight}" xml:space="preserve">{text}</text>

    """
}
