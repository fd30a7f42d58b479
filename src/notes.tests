import ./story { Book, Episode }

// The lines of a note that names an episode of Mark for each reference, all on page 2.
fn lines_for(references: [Str], width: Int) -> List<Text> {
  book = Book { name: "Mark", episodes: references.map(reference => Episode { reference }) }
  chart = charts.lay_out([book], [List.filled_by(references.size, row => row)], 0, Map())
  places = chart.places_on(Strip { first: 0, end: references.size })
  Notes.new(chart, width).lines(places.map(place => Citation { place, page_number: 2 }))
}

test "a long note wraps between readings, which stay as they were typed" {
  expect lines_for(["1:1", "2:1,  3", "3:1"], 260)
    == ["Mark 1:1 (p. 2) · Mark 2:1,  3 (p. 2) ·", "Mark 3:1 (p. 2)"]
}

test "a reading that's too long for a line wraps at its spaces" {
  expect lines_for(["1:1", "4:1-11, 14-22, 31-37, 40-44 and 5:1", "6"], 260)
    == ["Mark 1:1 (p. 2) ·", "Mark 4:1-11, 14-22, 31-37,", "40-44 and 5:1 (p. 2) · Mark 6 (p. 2)"]
}
