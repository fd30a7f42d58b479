import ./samples { books_of, handout_of }

// Shows each episode's number, or a dot if it has none.
fn numbered(words: Str) -> Text {
  columns = handout_of(books_of(words)).chart.columns
  columns
    .map(column => {
      column.cards.map(card => if card.number is some(n) { "{n}" } else { "." }).join("")
    })
    .join(" ")
}

test "level and unique episodes have no number" { expect numbered("a.bc ab") == ".... .." }

test "numbers run down each column in turn" {
  expect numbered("abxcd efxgh x dcxba hgxfe") == "12.34 56.78 . 43.21 87.65"
}

test "a column further left comes before a higher row" {
  expect numbered("xyzp qxyz pxyzq") == "...1 2... 1...2"
}

test "a card whose own ribbons are level has its tag's number" {
  expect numbered("axy axy xya") == "1.. 1.. ..1"
}

test "a tag's first card decides its number, and not its first curve" {
  expect numbered("abxyz axyzb xyzab") == "12... 1...2 ...12"
}

test "both tellings of a doublet have its number" { expect numbered("sy ssy") == "1. 11." }
