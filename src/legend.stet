// Draws the key at the foot of the handout.
import markup
import ./drawing { CardStyle, Point, Stroke, curve, frame, label }
import ./lettering { Face }

pub const height = 16
const swatch_width = 34

pub fn draw(has_lesson: Bool) -> List<Html> {
  var entries: List<(Html, Text)> = [
    (ribbon(8, 8, Stroke { color: drawing.level_color, thickness: 12 }), "Same order"),
    (ribbon(14, 2, Stroke { color: drawing.curve_colors[0], thickness: 5 }), "Different order"),
    (card(:unique), "Only in this book"),
  ]
  if has_lesson { entries.push((card(:lesson), "Lesson")) }

  var parts = List<Html>(), left = 0
  for (swatch, meaning) in entries {
    text = label(:body, swatch_width + 8, 0, meaning)
    parts.push("<g transform=\"translate({left} 0)\">\n{swatch}{text}</g>\n")
    left += swatch_width + Face.body.width(meaning) + 28
  }

  parts
}

fn ribbon(start: Int, end: Int, stroke: Stroke) -> Html {
  curve([Point { x: 0, y: start }, Point { x: swatch_width, y: end }], stroke)
}

fn card(style: CardStyle) -> Html { frame(style, 0, 0, swatch_width, height) }
