// Fits a page's contents on a sheet of paper. Paper is measured in tenths of a millimeter.
import markup
import ./drawing { ink, narrowest }

pub table Paper | short_side: Int | long_side: Int {
  letter        | 2159            | 2794
  a4            | 2100            | 2970
}

// This leaves 10 mm clear, even of the banner's thick edge.
const margin = 120

pub data Sheet { paper: Paper, is_landscape: Bool = false }

fn Sheet.width(self) -> Int {
  if @is_landscape { @paper.long_side } else { @paper.short_side }
}

fn Sheet.height(self) -> Int {
  if @is_landscape { @paper.short_side } else { @paper.long_side }
}

// The whole sheet in the contents' pixels, and where their corner is on it.
data View { width: Int, height: Int, left: Int, top: Int }

// How many pixels wide the sheet is when contents this wide fill it from margin to margin.
fn Sheet.filled_width(self, width: Size) -> Int {
  (width * @width()).ceil_div(@width() - 2 * margin)
}

// How tall the contents can be, and still fill the width.
pub fn Sheet.room(self, width: Size) -> Int {
  @filled_width(width) * (@height() - 2 * margin) / @width()
}

// The contents fill the width, unless they have to be shrunk to fit the height.
fn Sheet.view(self, width: Size, height: Size) -> View {
  proved require width >= narrowest

  // Pages that fit share one scale, and any that's shrunk keeps its margins.
  claim if height <= @room(width) { result.width == @filled_width(width) }
  claim every edge in [
    result.left,
    result.top,
    result.width - result.left - width,
    result.height - result.top - height,
  ] {
    edge * @width() >= 110 * result.width
  }

  across = max(@filled_width(width), (height * @width()).ceil_div(@height() - 2 * margin))
  View {
    width: across,
    height: across * @height() / @width(),
    left: (across - width) / 2,
    top: across * margin / @width(),
  }
}

// The margins are part of the SVG, so it asks the browser for none of its own.
table page_rule(paper: Paper, is_landscape: Bool) -> Html {
  :letter | false => `<style>@page { size: letter portrait; margin: 0 }</style>`
  :letter | true  => `<style>@page { size: letter landscape; margin: 0 }</style>`
  :a4     | false => `<style>@page { size: A4 portrait; margin: 0 }</style>`
  :a4     | true  => `<style>@page { size: A4 landscape; margin: 0 }</style>`
}

// If the browser adds margins anyway, the SVG shrinks, and doesn't spill onto a second sheet.
const fill_rule: Html = `<style>@media print { :root { width: 100%; height: 100% } }</style>`

pub fn Sheet.draw(self, title: Str, width: Size, height: Size, contents: Html) -> Text {
  proved require width >= narrowest

  view = @view(width, height)
  (across, down) = (F64(@width()) / 10.0, F64(@height()) / 10.0)
  svg: Html = """
    <svg xmlns="http://www.w3.org/2000/svg" width="{across}mm" height="{down}mm" viewBox="0 0 {view.width} {view.height}" font-family="Arial, Helvetica, 'Liberation Sans', sans-serif" fill="{ink}">
    <title>{title}</title>
    {page_rule(@paper, @is_landscape)}
    {fill_rule}
    <rect width="{view.width}" height="{view.height}" fill="#fff"/>
    <g class="page" transform="translate({view.left} {view.top})">
    {contents}</g>
    </svg>

    """
  svg.xml()
}

pub const longest_opening = 256  // in bytes, which is enough for a view of any size

// Whether a file starts with the tag that `draw` writes, for a sheet and a view of the same shape.
// Pages that were saved long ago have to count too, so keep this as it is if that tag changes.
pub fn starts_as_page(start: [u8]) -> Bool {
  view = start.cut_bytes(`viewBox="0 0 `).1 else return false
  width = view.cut(' ').0.parse_digits(10) else return false
  sheets = Paper.all.flat_map(paper => [Sheet { paper }, Sheet { paper, is_landscape: true }])
  sheets.any(sheet => {
    (across, down) = (F64(sheet.width()) / 10.0, F64(sheet.height()) / 10.0)
    height = i128(width) * sheet.height() / sheet.width()
    start.starts_with("""
      <svg xmlns="http://www.w3.org/2000/svg" width="{across}mm" height="{down}mm" viewBox="0 0 {width} {height}" font-family="Arial, Helvetica, 'Liberation Sans', sans-serif" fill="#22282f">
      """)
  })
}
