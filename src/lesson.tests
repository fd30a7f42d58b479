import ./samples { books_of }

// In these samples a book's name is its letters, and a reference is its position.
fn highlighted(names: [Text]) -> Text {
  books = books_of("ab. ba.a .c")
  find(books, names).places.map(place => story.episode(books, place).reference).join(" ")
}

test "a tag finds every telling, and both of a doublet" {
  expect highlighted([" A "]) == "0:0 1:1 1:3"
}

test "a reference brings its parallels" { expect highlighted(["BA.A  1:0"]) == "0:1 1:0" }
test "a unique episode brings no others" { expect highlighted(["ab. 0:2"]) == "0:2" }
test "a lesson may have several parts" { expect highlighted(["c", "b", "c"]) == "0:1 1:0 2:1" }
test "there needn't be a lesson" { expect highlighted([]) == "" }

test "a name that finds nothing is refused" {
  name: Text = each("z", "", "0:0", "ab. 1:0", "An episode")
  expect highlighted(["a", name]) fails Unknown { .. }
}

// What a teacher sees of the lesson's titles, if each book has one episode, with the tag a.
fn topics(titles: [Text], names: [Text]) -> List<Text> {
  books = List.filled_by(titles.size, at => {
    Book { name: "{at}", episodes: [story.Episode { reference: "1", title: titles[at], tag: "a" }] }
  })

  find(books, names).titles.map(title => story.visible(title))
}

test "a title that's only a zero-width space doesn't hide the lesson's name" {
  expect topics(["\u{200b}", "Storm"], ["a"]) == ["Storm"]
}

test "titles that look the same give the same banner" {
  plain = [each("", "Storm"), each("", "Storm", "The lake"), each("", "Storm")]
  unseen = each("\u{200b}", "\u{200e}", "\u{ad}", "\u{feff}", "\u{2060} \u{200b}")
  var typed: List<Text> = plain.map(title => "{title}")
  at = each(0..3)
  typed[at] = each(typed[at] + unseen, unseen + typed[at])

  // The first name stands for all three episodes, and each of the others for one.
  names: List<Text> = each(["a"], ["0 1"], ["0 1", "1 1", "2 1"], ["2 1", "a"])
  expect topics(typed, names) == topics(plain.map(title => "{title}"), names)
  expect not topics(typed, names).has("")
}
