// Numbers the episodes that move, so that a reader can match a curve's ends without following it.
import ./ribbons { Ribbon }
import ./story { Book }

// Each numbered tag's number.
pub type Numbers = Map<Text?, Int>

// Numbers the curves' tags from 1, in the order that they first appear, reading down each book.
pub fn assign(books: [Book], curves: [Ribbon]) -> Numbers {
  moved = Set.of(curves.map(curve => story.episode(books, curve.from).tag))
  var numbers = Numbers()
  for book in books {
    for episode in book.episodes {
      if moved.has(episode.tag) and not numbers.has(episode.tag) {
        numbers[episode.tag] = numbers.size + 1
      }
    }
  }

  numbers
}
