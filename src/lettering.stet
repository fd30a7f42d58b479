// Estimates how much room text takes. The viewer chooses the font, so the widths are those of
// Arial, rounded up.
import unicode
import unicode/wrapping

pub table Face | size: Int | is_bold: Bool | line_height: Int {
  heading      | 26        | true          | 32
  book         | 17        | true          | 22
  reference    | 12        | true          | 15
  body         | 12        | false         | 15
  number       | 11        | true          | 14
}

// In hundredths of the font's size.
fn char_width(c: Char) -> Int {
  match c {
    ' ' | '\t' | 'i' | 'j' | 'l' | 'I' | '.' | ',' | '\'' => 28
    'f' | 't' | ':' | ';' | '!' => 31
    'r' | '-' | '(' | ')' => 36
    '+' | '<' | '=' | '>' | '~' => 59
    'm' | 'w' | 'M' | 'W' | '%' | 'æ' | 'œ' | 'љ' | 'њ' => 100
    'ω' | 'ώ' | 'ф' | 'ш' | 'щ' | 'ы' | 'ю' => 85
    '@' | 'Љ' | 'Њ' | 'Ю' => 106
    'A'..='Z' | '&' => 78
    '!'..='~' | '–' => 58
    else => match unicode.char_width(c) {
      0 => 0
      1 => if unicode.is_lower(c) { 72 } else { 100 }
      else => 125
    }
  }
}

// In pixels.
pub fn Face.width(self, text: Str) -> Size {
  var hundredths = 0
  for c in text.chars { hundredths += char_width(c) }
  (hundredths * @size * if @is_bold { 110 } else { 100 }).ceil_div(100 * 100)
}

// Breaks text into lines at its spaces. A word that's wider than `width` is kept whole.
pub fn Face.wrap(self, text: Str, width: Int) -> List<Text> {
  if text.is_empty() { return [] }
  wrapping.at_spaces(text, F64(width), word => F64(@width(word)))
}

expect Face.body.wrap("Calming the storm", 80) == ["Calming the", "storm"]
expect Face.body.wrap("Mahershalalhashbaz", 10) == ["Mahershalalhashbaz"]
expect Face.body.wrap("", 10).is_empty()
