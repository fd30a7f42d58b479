// Numbers the episodes that move, so that a reader can match a curve's ends without following it.
import ./ribbons { Ribbon, is_in, tag_at }
import ./story { Book, Place }

// Each numbered tag's number.
pub type Numbers = Map<Text?, Int>

// `one` is in a book further left, or higher in the same book.
pub spec fn is_read_before(one: Place, other: Place) -> Bool {
  one.book < other.book or (one.book == other.book and one.index < other.index)
}

spec fn is_seen_before(place: Place, books: [Book], numbers: Numbers, number: Int) -> Bool {
  any earlier: Place {
    is_in(books, earlier)
      and is_read_before(earlier, place)
      and numbers.get(tag_at(books, earlier)) == number
  }
}

// A reader meets no number but 1 without having met the one before it.
spec fn counts_up(books: [Book], numbers: Numbers) -> Bool {
  every place: Place {
    if is_in(books, place) and numbers.get(tag_at(books, place)) is some(number) and number != 1 {
      is_seen_before(place, books, numbers, number - 1)
    }
  }
}

spec fn are_distinct(numbers: Numbers) -> Bool {
  every one: Text?, other: Text? {
    if numbers.has(one) and numbers.get(one) == numbers.get(other) { one == other }
  }
}

// The episodes before `next` have been numbered, and one of them has the highest number.
spec fn is_done_before(next: Place, books: [Book], moved: Set<Text?>, numbers: Numbers) -> Bool {
  are_distinct(numbers)
    and counts_up(books, numbers)
    and (every tag, number in numbers { moved.has(tag) and number <= numbers.size })
    and (every place: Place {
      tag = tag_at(books, place)
      if is_in(books, place) and is_read_before(place, next) and moved.has(tag) { numbers.has(tag) }
    })
    and (numbers.is_empty() or is_seen_before(next, books, numbers, numbers.size))
}

// Numbers the curves' tags from 1, in the order that they first appear, reading down each book.
pub fn assign(books: [Book], curves: [Ribbon]) -> Numbers {
  proved require every curve in curves { is_in(books, curve.from) }
  claim every tag: Text? {
    result.has(tag) == any curve in curves { tag_at(books, curve.from) == tag }
  }

  claim are_distinct(result) and counts_up(books, result)

  moved = Set.of(curves.map(curve => story.episode(books, curve.from).tag))
  var numbers = Numbers()
  for book, telling in books {
    invariant is_done_before(Place { book, index: 0 }, books, moved, numbers)

    for index, episode in telling.episodes {
      invariant is_done_before(Place { book, index }, books, moved, numbers)

      prove tag_at(books, Place { book, index }) == episode.tag
      if moved.has(episode.tag) and not numbers.has(episode.tag) {
        numbers[episode.tag] = numbers.size + 1
      }
    }
  }

  numbers
}
