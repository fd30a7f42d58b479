// Places a header, a chart, any notes and a legend, one under another, in a picture or on a page.
import ./charts { name_height }
import ./legend

const chart_gap = 20  // between the columns and what's under them
const notes_gap = 12  // between the notes and the legend

// Where each of them goes, and where the last one ends, measured from the header's top.
pub data Stack { chart_top: Int, notes_top: Int, legend_top: Int, height: Int }

pub fn Stack.new(
  header_height: Int,
  chart_height: Int,
  notes_height: Int,
  has_numbers: Bool,
) -> Stack {
  chart_top = header_height + name_height
  notes_top = chart_top + chart_height + chart_gap

  // A page has a stub just when one of its numbers is on another page too, and so has a note.
  has_stubs = notes_height > 0
  legend_top = notes_top + if has_stubs { notes_height + notes_gap } else { 0 }
  height = legend_top + legend.height(has_numbers, has_stubs)
  Stack { chart_top, notes_top, legend_top, height }
}

// A chart is centered under its header, which is at least as wide.
pub fn chart_left(header_width: Int, chart_width: Int) -> Int { (header_width - chart_width) / 2 }
