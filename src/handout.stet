// Works out the handout from an outline: its columns, ribbons, rows, numbers and lesson. The rules
// on all of those are claimed here. Other modules draw it.
import ./charts { Chart, disagree, shows }
import ./columns
import ./lesson { Lesson, is_taught }
import ./numbers { is_read_before }
import ./outline { Outline }
import ./ribbons { Ribbon, are_parallel, is_called_for, tag_at }
import ./routes
import ./rows
import ./story { Book, Place }

// `books` and the chart's columns are in the same order.
pub data Handout {
  title: Text,
  books: List<Book>,
  ribbons: List<Ribbon>,
  lesson: Lesson,
  chart: Chart,
}

// If there are any `lesson_names`, they take the place of the outline's lesson.
pub fn compose(typed: Outline, lesson_names: [Text], keep_order: Bool) -> Handout {
  // Only its lesson can be refused.
  claim if fails { lesson.find failed _ }
  claim if succeeds { result.chart.is_sound() }

  // It has the books that were typed, each in a column with its episodes in order.
  claim if succeeds {
    is_permutation(result.books, typed.books) and shows(result.chart.columns, result.books)
  }

  claim if succeeds {
    if keep_order { result.books == typed.books }
  }

  // Its ribbons are the parallels that were typed.
  claim if succeeds {
    every ribbon: Ribbon {
      result.ribbons.has(ribbon) == is_called_for(result.books, ribbon)
    }
  }

  // Of two matches that disagree about order, at least one ends higher or lower than it starts.
  claim if succeeds {
    every first: Ribbon, second: Ribbon {
      if disagree(result.books, first, second) {
        result.chart.card(first.from).middle() != result.chart.card(first.to).middle()
          or result.chart.card(second.from).middle() != result.chart.card(second.to).middle()
      }
    }
  }

  // Two cards have the same number only if they're parallel, and all of a card's parallels have it.
  claim if succeeds {
    every one: Place, other: Place {
      if result.chart.number_at(one) is some(number) {
        tag_at(result.books, one) is not none
          and (result.chart.number_at(other) == number)
            == (tag_at(result.books, other) == tag_at(result.books, one))
      }
    }
  }

  // Both ends of every curve have the same number.
  claim if succeeds {
    every ribbon in result.ribbons {
      if not result.chart.is_level(ribbon) {
        result.chart.number_at(ribbon.from) is some(number)
          and result.chart.number_at(ribbon.to) == number
      }
    }
  }

  // Parallels without a number are all in one row, so no page break can part them.
  claim if succeeds {
    every one: Place, other: Place {
      if are_parallel(result.books, one, other) and result.chart.number_at(one) is none {
        result.chart.card(one).top == result.chart.card(other).top
      }
    }
  }

  // A card only has a number if its tag has a curve.
  claim if succeeds {
    every place: Place {
      if result.chart.number_at(place) is not none {
        any ribbon in result.ribbons {
          not result.chart.is_level(ribbon)
            and tag_at(result.books, ribbon.from) == tag_at(result.books, place)
        }
      }
    }
  }

  // The numbers count up from 1, reading down each column in turn.
  claim if succeeds {
    every place: Place {
      if result.chart.number_at(place) is some(number) and number != 1 {
        any earlier: Place {
          is_read_before(earlier, place) and result.chart.number_at(earlier) == number - 1
        }
      }
    }
  }

  // Its lesson is the one that was named, or else the outline's.
  claim if succeeds {
    every place: Place {
      result.lesson.places.has(place)
        == (is_taught(result.books, lesson_names, place)
          or (lesson_names.is_empty() and is_taught(result.books, typed.lesson, place)))
    }
  }

  books = if keep_order { typed.books } else { columns.arrange(typed.books) }
  names = if lesson_names.is_empty() { typed.lesson } else { lesson_names }
  highlighted = lesson.find(books, names)
  found = ribbons.find(books)
  row_of = rows.assign(books, found)
  curves = rows.curves(found, row_of)
  numbered = numbers.assign(books, curves)
  prove every one: Place, other: Place {
    if are_parallel(books, one, other) and not numbered.has(tag_at(books, one)) {
      row_of[one.book][one.index] == row_of[other.book][other.index]
    }
  } by {
    rows.level_throughout(books, row_of, one, other)
  }

  Handout {
    title: typed.title else "Parallel stories",
    books,
    ribbons: found,
    lesson: highlighted,
    chart: charts.lay_out(books, row_of, routes.gaps_needed(books, curves), numbered),
  }
}
