// Draws the handout on pages, each of which can be handed out alone.
import markup
import ./handout { Handout, name_height, narrowest }
import ./header
import ./legend
import ./page { holds_every_card, is_in_rows }
import ./paper { Sheet }

const chart_gap = 20  // between the columns and what's under them

// One page, ready to save.
pub data Leaf { svg: Text, has_lesson: Bool }

pub fn draw(whole: Handout, sheet: Sheet) -> List<Leaf> {
  proved require holds_every_card(whole.chart) and is_in_rows(whole.chart)

  top = header.draw(whole.title, whole.books, whole.lesson, max(whole.chart.width, narrowest))
  (has_lesson, has_numbers) = (not whole.lesson.places.is_empty(), whole.chart.has_numbers())
  chart_top = top.height + name_height
  legend_top = chart_top + whole.chart.height + chart_gap
  picture: Html = """
    <g class="header">
    {top.parts}</g>
    <g class="chart" transform="translate({(top.width - whole.chart.width) / 2} {chart_top})">
    {handout.draw_chart(whole)}</g>
    <g class="legend" transform="translate(0 {legend_top})">
    {legend.draw(has_lesson, has_numbers)}</g>

    """
  height = legend_top + legend.height(has_numbers)
  [Leaf { svg: sheet.draw(whole.title, top.width, height, picture), has_lesson }]
}
