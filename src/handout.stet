// Draws the handout as SVG.
import markup
import ./lettering { Face }
import ./page { Card, Column, Page, card_padding, panel_padding }

const margin = 32
const name_height = 42  // the part of a column that's above its first row
const ink = "#22282f"

pub fn draw(title: Str, chart: Page) -> Text {
  width = max(chart.width, Face.heading.width(title)) + 2 * margin
  heading = label(:heading, margin, margin, title)
  chart_top = margin + Face.heading.line_height + 16 + name_height
  height = chart_top + chart.height + margin
  columns = chart.columns.map(column => draw_column(column, chart.height))

  svg: Html = """
    <svg xmlns="http://www.w3.org/2000/svg" viewBox="0 0 {width} {height}" font-family="Arial, Helvetica, 'Liberation Sans', sans-serif" fill="{ink}">
    <title>{title}</title>
    <rect width="{width}" height="{height}" fill="#fff"/>
    {heading}<g transform="translate({margin} {chart_top})">
    {columns}</g>
    </svg>

    """
  svg.xml()
}

fn draw_column(column: Column, height: Int) -> Html {
  name = label(:book, column.left + panel_padding + card_padding, 10 - name_height, column.name)
  cards = column.cards.map(card => draw_card(column, card))
  """
    <g class="book">
    <rect x="{column.left}" y="{-name_height}" width="{column.width}" height="{height + name_height + 2}" rx="8" fill="#efece5"/>
    {name}{cards}</g>

    """
}

fn draw_card(column: Column, card: Card) -> Html {
  left = column.left + panel_padding
  var top = card.top + card_padding
  var lines: List<Html> = [label(:reference, left + card_padding, top, card.reference)]
  top += Face.reference.line_height
  for line in card.title_lines {
    lines.push(label(:body, left + card_padding, top, line))
    top += Face.body.line_height
  }

  """
    <g class="episode">
    <rect x="{left}" y="{card.top}" width="{column.width - 2 * panel_padding}" height="{card.height}" rx="5" fill="#fff" stroke="#8a8f96"/>
    {lines}</g>

    """
}

// One line of text, with its spaces as they were typed.
fn label(face: Face, left: Int, top: Int, text: Str) -> Html {
  weight = if face.is_bold { 700 } else { 400 }
  """
    <text x="{left}" y="{top + face.size}" font-size="{face.size}" font-weight="{weight}" xml:space="preserve">{text}</text>

    """
}
