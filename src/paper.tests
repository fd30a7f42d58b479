type Pixels = Int where 560 <= it <= 1_000_000

test "a picture of any shape is 11 mm from each edge" (
  sheet: Sheet,
  width: Pixels,
  height: Pixels,
) {
  view = sheet.view(width, height)
  edges = [view.left, view.top, view.width - view.left - width, view.height - view.top - height]
  expect edges.all(pixels => pixels * sheet.width() >= 110 * view.width)
}
