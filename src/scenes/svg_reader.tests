// Reads back what a picture or a page shows.

pub fn first_text(svg: Str) -> Str {
  svg.cut_text("</text>").0.cut_last('>').1 else panic("it has text")
}

pub fn is_before(svg: Str, first: Str, second: Str) -> Bool {
  svg.cut_text(">{first}</text>").1 is some(rest) and rest.contains(">{second}</text>")
}

pub fn card_counts(pages: [Text]) -> List<Int> { pages.map(svg => svg.count("class=\"episode ")) }

// Lists the references on the cards that have a number, each with that number.
pub fn badges(svg: Str) -> Text {
  var found = List<Text>()
  for card in svg.split_text("<g class=\"episode ") {
    (_, some(rest)) = card.cut_text("</g>").0.cut_text("class=\"badge\"") else continue
    found.push("{first_text(card)}={first_text(rest)}")
  }

  found.join(" ")
}

// Lists the stubs in the chart as up or down, with gold ones marked.
pub fn stubs_in(svg: Str) -> Text {
  var found = List<Text>()
  for line in svg.cut_text("class=\"legend\"").0.lines() {
    path = line.strip_prefix("<path class=\"stub\" d=\"M") else continue
    heights = path.split_text(" L").map(corner => corner.words().get(1)?.to_int() else panic("y"))
    color = if line.contains("#f2b705") { "gold " } else { "" }
    found.push(color + if heights[4] < heights[0] { "up" } else { "down" })
  }

  found.join(", ")
}

// Lists each note as its number, and then its lines.
pub fn notes_in(svg: Str) -> List<Text> {
  groups = svg.cut_text("class=\"legend\"").0.split_text("<g class=\"note\">").list()
  groups[1..].map(group => {
    group.lines().filter(line => line.starts_with("<text")).map(line => first_text(line)).join(" ")
  })
}
