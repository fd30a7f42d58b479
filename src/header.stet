// Draws what's above the columns: the title, and a banner for the week's lesson.
import markup
import ./drawing { frame, label }
import ./lettering { Face }

const spacing = 12
pub const two_line_banner = Face.book.line_height + Face.body.line_height + 3 * spacing

// Its shapes are stacked from the top. It only gets wider for a word that can't be wrapped.
pub data Header { shapes: List<Html> = [], width: Int, height: Size = 0 }

// `topics` and `readings` are the lesson's. If there are no readings, there's no banner.
pub fn draw(title: Str, subtitle: Str, topics: [Text], readings: [Text], width: Int) -> Header {
  claim result.width >= width

  var header = Header { width }
  header.add_text(:heading, title, inset: 0)
  header.add_text(:book, subtitle, inset: 0)
  header.height += spacing
  if not readings.is_empty() { header.add_banner(topics, readings) }
  header
}

fn Header.add_text(edit self, face: Face, text: Str, inset: Int) {
  for line in face.wrap(text, @width - 2 * inset) {
    @shapes.push(label(face, inset, @height, line))
    @width = max(@width, face.width(line) + 2 * inset)
    @height += face.line_height
  }
}

fn Header.add_banner(edit self, topics: [Text], readings: [Text]) {
  topic = if topics.is_empty() { "" } else { ": {topics.join(" · ")}" }
  (top, first_shape) = (@height, @shapes.size)
  @height += spacing
  @add_text(:book, "This week’s lesson{topic}", inset: spacing)
  @add_text(:body, readings.join(" · "), inset: spacing)
  @height += spacing

  // The frame's size is only known now, but it goes under the text.
  @shapes.insert(first_shape, frame(:lesson, 0, top, @width, @height - top))
  @height += spacing
}
