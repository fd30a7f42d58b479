// Draws the whole handout as one picture, however long it is.
import markup
import ./chart_drawing
import ./charts { Chart, holds_every_card, is_in_rows }
import ./drawing { ink, narrowest }
import ./handout { Handout }
import ./header { Header }
import ./legend
import ./stack { Stack }
import ./strands { turns_of }

const margin = 32

// The picture's size, and where its parts go.
data Picture { width: Int, height: Int, chart_left: Int, chart_top: Int, legend_top: Int }

pub fn draw(handout: Handout) -> Text {
  proved require holds_every_card(handout.chart) and is_in_rows(handout.chart)

  top = header.draw(
    handout.title,
    "",
    handout.lesson.titles,
    handout.lesson.places.map(place => handout.chart.reading(place)),
    max(handout.chart.width, narrowest),
  )
  Picture { width, height, chart_left, chart_top, legend_top } = picture_for(top, handout.chart)
  key = legend.draw(
    has_lesson: not handout.lesson.places.is_empty(),
    has_numbers: handout.chart.has_numbers(),
    has_stubs: false,
  )

  svg: Html = """
    <svg xmlns="http://www.w3.org/2000/svg" viewBox="0 0 {width} {height}" font-family="Arial, Helvetica, 'Liberation Sans', sans-serif" fill="{ink}">
    <title>{handout.title}</title>
    <rect width="{width}" height="{height}" fill="#fff"/>
    <g class="header" transform="translate({margin} {margin})">
    {top.shapes}</g>
    <g class="chart" transform="translate({chart_left} {chart_top})">
    {chart_drawing.draw(handout, turns_of(handout), [])}</g>
    <g class="legend" transform="translate({margin} {legend_top})">
    {key}</g>
    </svg>

    """
  svg.xml()
}

fn picture_for(top: Header, chart: Chart) -> Picture {
  proved require holds_every_card(chart) and top.width >= chart.width

  // However long the outline is, every card is in the picture, between the header and the legend.
  claim every column in chart.columns {
    left = result.chart_left + column.left
    0 < left and left + column.width < result.width and every card in column.cards {
      card_top = result.chart_top + card.top
      0 < margin + top.height < card_top
        and card_top + card.height < result.legend_top < result.height
    }
  }

  stacked = Stack.new(top.height, chart.height, notes_height: 0, has_numbers: chart.has_numbers())
  Picture {
    width: top.width + 2 * margin,
    height: stacked.height + 2 * margin,
    chart_left: margin + stack.chart_left(top.width, chart.width),
    chart_top: margin + stacked.chart_top,
    legend_top: margin + stacked.legend_top,
  }
}
