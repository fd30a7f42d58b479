// Cuts one page's part out of the whole handout.
import ./handout { Handout }
import ./lesson { Lesson }
import ./charts { Chart, Strip, is_cut_from }
import ./ribbons { Ribbon }
import ./routes
import ./story { Book, Place }
import ./stubs { Stub }

// `handout` has just the page's episodes, and its places count from the top of the page.
pub data Part { handout: Handout, stubs: List<Stub> }

pub fn cut(whole: Handout, strip: Strip) -> Part {
  proved require whole.chart.is_sound() and strip.first < strip.end < whole.chart.gaps.size
  claim result.handout.chart.is_sound() and is_cut_from(result.handout.chart, whole.chart, strip)

  chart = whole.chart
  books = List.filled_by(whole.books.size, at => {
    (first, end) = (chart.cards_above(at, strip.first), chart.cards_above(at, strip.end))
    Book { name: whole.books[at].name, episodes: whole.books[at].episodes[first..end] }
  })

  kept = whole.ribbons.filter(ribbon => chart.is_whole_on(strip, ribbon))
  gaps_needed = routes.gaps_needed(whole.books, kept.filter(ribbon => not chart.is_level(ribbon)))
  taught = whole.lesson.places.filter(place => chart.is_on(strip, place))
  Part {
    handout: Handout {
      title: whole.title,
      books,
      ribbons: kept.map(ribbon => {
        Ribbon { from: on_page(chart, strip, ribbon.from), to: on_page(chart, strip, ribbon.to) }
      }),
      lesson: Lesson { places: taught.map(place => on_page(chart, strip, place)) },
      chart: chart.cut(strip, gaps_needed),
    },
    stubs: stubs_on(chart, strip, whole.ribbons),
  }
}

fn on_page(chart: Chart, strip: Strip, place: Place) -> Place {
  Place { ..place, index: place.index - chart.cards_above(place.book, strip.first) }
}

// A doublet's curves share a stub if they leave the same side of a card and point the same way.
fn stubs_on(chart: Chart, strip: Strip, ribbons: [Ribbon]) -> List<Stub> {
  var found = Set<Stub>()
  for ribbon in ribbons {
    is_on_right = chart.is_on(strip, ribbon.from)
    if is_on_right == chart.is_on(strip, ribbon.to) { continue }

    (near, far) = if is_on_right { (ribbon.from, ribbon.to) } else { (ribbon.to, ribbon.from) }
    is_up = chart.card(far).top < chart.card(near).top
    found.add(Stub { place: on_page(chart, strip, near), is_on_right, is_up })
  }

  found.keys()
}
