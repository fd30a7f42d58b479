// Draws the key at the foot of the handout.
import markup
import ./badge
import ./drawing { CardStyle, Point, Stroke, curve, frame, label }
import ./lettering { Face }
import ./stubs

const line_height = 16
const line_gap = 10
const swatch_width = 34

// The badge and the stub each get a line, since the narrowest picture has no room on the first.
pub fn height(has_numbers: Bool, has_stubs: Bool) -> Int {
  line_height + [has_numbers, has_stubs].count(it => it) * (line_height + line_gap)
}

pub fn draw(has_lesson: Bool, has_numbers: Bool, has_stubs: Bool) -> List<Html> {
  var entries: List<(Html, Text)> = [
    (ribbon(8, 8, Stroke { color: drawing.level_color, thickness: 12 }), "Same order"),
    (ribbon(14, 2, Stroke { color: drawing.curve_colors[0], thickness: 5 }), "Different order"),
    (card(:unique), "Only in this book"),
  ]
  if has_lesson { entries.push((card(:lesson), "Lesson")) }

  var shapes = List<Html>(), left = 0
  for (swatch, meaning) in entries {
    shapes.push(entry(swatch, meaning, left, 0))
    left += swatch_width + Face.body.width(meaning) + 28
  }

  if has_numbers {
    sample = badge.draw(1, (swatch_width - badge.width(1)) / 2, 0)
    meaning = "Episodes that move are numbered. Cards with the same number are parallel."
    shapes.push(entry(sample, meaning, 0, line_height + line_gap))
  }

  if has_stubs {
    start = Point { x: (swatch_width - stubs.length) / 2, y: 2 }
    sample = stubs.arrow(start, across: stubs.length, down: 14, color: drawing.curve_colors[0])
    meaning = "Goes to an earlier page (up) or a later one (down). See its number’s note."
    shapes.push(entry(sample, meaning, 0, height(has_numbers, has_stubs) - line_height))
  }

  shapes
}

fn entry(swatch: Html, meaning: Str, left: Int, top: Int) -> Html {
  text = label(:body, swatch_width + 8, 0, meaning)
  "<g transform=\"translate({left} {top})\">\n{swatch}{text}</g>\n"
}

fn ribbon(start: Int, end: Int, stroke: Stroke) -> Html {
  curve([Point { x: 0, y: start }, Point { x: swatch_width, y: end }], stroke)
}

fn card(style: CardStyle) -> Html { frame(style, 0, 0, swatch_width, line_height) }
