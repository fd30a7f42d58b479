type Pixels = Int where 560 <= it <= 1_000_000

test "contents of any shape are 11 mm from each edge" (
  sheet: Sheet,
  width: Pixels,
  height: Pixels,
) {
  view = sheet.view(width, height)
  edges = [view.left, view.top, view.width - view.left - width, view.height - view.top - height]
  expect edges.all(pixels => pixels * sheet.width() >= 110 * view.width)
}

test "a page of any size is known by its start" (sheet: Sheet, width: Pixels, height: Pixels) {
  svg = sheet.draw("A title", width * each(1, 1_000_000), height, "")
  expect starts_as_page(svg.bytes[..longest_opening])
}

test "a file with a view of any size can be looked at" (width: u64) {
  expect not starts_as_page("<svg viewBox=\"0 0 {width} 1\">")
}
