// Gives each ribbon its route, its color and its full thickness.
import ./charts { Chart, holds_every_card, is_in_rows }
import ./drawing { Stroke }
import ./handout { Handout }
import ./ribbons { Ribbon, tag_at }
import ./routes { Hop, Router, height_at }
import ./story { Book, Place }

// The order in which tags take the colors for curves.
pub type Turns = Map<Text?, Int>

// A ribbon as it's drawn.
pub data Strand {
  ribbon: Ribbon,
  tag: Text?,
  hops: List<Hop>,
  is_level: Bool,
  is_lesson: Bool,
  stroke: Stroke,
}

// Its way across the gutter on this book's right.
pub fn Strand.hop(self, book: Int) -> read Hop { @hops[book - @ribbon.from.book] }

// At each edge of each book that both pass, there's space between the two.
spec fn stay_apart(one: Strand, other: Strand) -> Bool {
  every book in one.ribbon.from.book + 1..one.ribbon.to.book {
    if other.ribbon.from.book < book < other.ribbon.to.book {
      every side in 0..2 {
        distance = height_at(one.hops, one.ribbon, book, side)
          - height_at(other.hops, other.ribbon, book, side)
        2 * distance.abs() > one.stroke.thickness + other.stroke.thickness
      }
    }
  }
}

// It crosses each book where the router said, and is thin enough to fit there.
spec fn fits_its_crossings(strand: Strand, books: [Book], chart: Chart, router: Router) -> Bool {
  router.gave_crossings_to(chart, strand.ribbon, tag_at(books, strand.ribbon.from), strand.hops)
    and strand.stroke.thickness <= if chart.is_level(strand.ribbon) { 20 } else { 14 }
}

proof fn crossings_are_apart(
  one: Strand,
  other: Strand,
  books: [Book],
  chart: Chart,
  router: Router,
) {
  require holds_every_card(chart) and is_in_rows(chart)
  require fits_its_crossings(one, books, chart, router)
    and fits_its_crossings(other, books, chart, router)
  require tag_at(books, one.ribbon.from) != tag_at(books, other.ribbon.from)
  claim stay_apart(one, other)

  charts.middles_are_clear(chart, one.ribbon.from, one.ribbon.to)
  charts.middles_are_clear(chart, other.ribbon.from, other.ribbon.to)
  charts.middles_are_clear(chart, one.ribbon.from, other.ribbon.from)
}

// The lesson's curves are gold, so they don't take a turn.
pub fn turns_of(handout: Handout) -> Turns {
  var turns = Turns()
  for ribbon in handout.ribbons {
    tag = story.episode(handout.books, ribbon.from).tag
    if not (handout.chart.is_level(ribbon)
        or turns.has(tag)
        or handout.lesson.places.has(ribbon.from)) {
      turns[tag] = turns.size
    }
  }

  turns
}

// The color of the curves at this card.
pub fn curve_color(handout: Handout, place: Place, turns: Turns) -> Text {
  claim (result == drawing.lesson_color) == handout.lesson.places.has(place)

  if handout.lesson.places.has(place) { return drawing.lesson_color }
  turn =
    turns.get(story.episode(handout.books, place).tag) else panic("every curve's tag has a turn")
  drawing.curve_colors[turn % drawing.curve_colors.size]
}

table full_thickness(is_level: Bool, is_lesson: Bool) -> Int {
  true  | _     => drawing.level_thickness
  false | true  => drawing.gold_curve_thickness
  false | false => drawing.plain_curve_thickness
}

// Returns the ribbons from back to front.
pub fn strands_of(handout: Handout, turns: Turns) -> List<Strand> {
  proved require holds_every_card(handout.chart) and is_in_rows(handout.chart)
  claim is_permutation(result.map(strand => strand.ribbon), handout.ribbons)
  claim every strand in result {
    (strand.stroke.color == drawing.lesson_color) == handout.lesson.places.has(strand.ribbon.from)
  }

  // The claims on thinning go by these.
  claim every strand in result {
    strand.is_lesson == handout.lesson.places.has(strand.ribbon.from)
      and strand.is_level == handout.chart.is_level(strand.ribbon)
      and strand.stroke.thickness >= 3
  }

  // Ribbons are horizontal at a book's edge, so two that touched there would merge and not cross.
  claim every one in result {
    every other in result {
      tag_at(handout.books, one.ribbon.from) == tag_at(handout.books, other.ribbon.from)
        or stay_apart(one, other)
    }
  }

  var strands = List<Strand>(), router = Router.new()
  for ribbon in handout.ribbons {
    invariant every strand in strands {
      fits_its_crossings(strand, handout.books, handout.chart, router)
    }

    tag = story.episode(handout.books, ribbon.from).tag
    hops = router.route(handout.chart, ribbon, tag)
    is_level = handout.chart.is_level(ribbon)
    is_lesson = handout.lesson.places.has(ribbon.from)
    color: Text = if is_level and not is_lesson {
      drawing.level_color
    } else {
      curve_color(handout, ribbon.from, turns)
    }

    strands.push(Strand {
      ribbon,
      tag,
      hops,
      is_level,
      is_lesson,
      stroke: Stroke { color, thickness: full_thickness(is_level, is_lesson) },
    })
  }

  prove every one in strands {
    every other in strands {
      if tag_at(handout.books, one.ribbon.from) != tag_at(handout.books, other.ribbon.from) {
        stay_apart(one, other)
      }
    }
  } by {
    crossings_are_apart(one, other, handout.books, handout.chart, router)
  }

  strands.sorted_by(strand => (not strand.is_level, strand.is_lesson))
}
