// Draws what's above the columns: the title, and a banner for the week's lesson.
import markup
import ./drawing { frame, label }
import ./lesson { Lesson }
import ./lettering { Face }
import ./story { Book }

const spacing = 12

// Its parts are stacked from the top. It only gets wider for a word that can't be wrapped.
pub data Header { parts: List<Html> = [], width: Int, height: Size = 0 }

pub fn draw(title: Str, books: [Book], lesson: Lesson, width: Int) -> Header {
  claim result.width >= width

  var header = Header { width }
  header.add_text(:heading, title, inset: 0)
  header.height += spacing
  if not lesson.places.is_empty() { header.add_banner(books, lesson) }
  header
}

fn Header.add_text(edit self, face: Face, text: Str, inset: Int) {
  for line in face.wrap(text, @width - 2 * inset) {
    @parts.push(label(face, inset, @height, line))
    @width = max(@width, face.width(line) + 2 * inset)
    @height += face.line_height
  }
}

fn Header.add_banner(edit self, books: [Book], lesson: Lesson) {
  topic = if lesson.titles.is_empty() { "" } else { ": {lesson.titles.join(" · ")}" }
  readings = lesson.places.map(place => {
    "{books[place.book].name} {story.episode(books, place).reference}"
  })

  (top, first_part) = (@height, @parts.size)
  @height += spacing
  @add_text(:book, "This week’s lesson{topic}", inset: spacing)
  @add_text(:body, readings.join(" · "), inset: spacing)
  @height += spacing

  // The frame's size is only known now, but it goes under the text.
  @parts.insert(first_part, frame(:lesson, 0, top, @width, @height - top))
  @height += spacing
}
