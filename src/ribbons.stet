// Decides which episodes are joined.
import ./story { Book, Episode, Place }

// `from` is to the left of `to`.
pub data Ribbon { from: Place, to: Place }

pub spec fn is_in(books: [Book], place: Place) -> Bool {
  place.book < books.size and place.index < books[place.book].episodes.size
}

pub spec fn tag_at(books: [Book], place: Place) -> Text? {
  if is_in(books, place) { books[place.book].episodes[place.index].tag } else { none }
}

// The teacher gave them the same tag, and `one` is in a book further left.
pub spec fn are_parallel(books: [Book], one: Place, other: Place) -> Bool {
  one.book < other.book
    and tag_at(books, one) is not none
    and tag_at(books, one) == tag_at(books, other)
}

spec fn lacks(book: Book, tag: Text?) -> Bool {
  every episode in book.episodes { episode.tag != tag }
}

// The teacher gave both ends the same tag, and every book between them lacks it.
pub spec fn is_called_for(books: [Book], ribbon: Ribbon) -> Bool {
  tag = tag_at(books, ribbon.from)
  tag is not none
    and tag == tag_at(books, ribbon.to)
    and ribbon.from.book < ribbon.to.book
    and every between in ribbon.from.book + 1..ribbon.to.book { lacks(books[between], tag) }
}

// Joins each episode to its parallels in the next book that has any. A book may tell it twice.
pub fn find(books: [Book]) -> List<Ribbon> {
  claim every ribbon: Ribbon { result.has(ribbon) == is_called_for(books, ribbon) }

  var found = List<Ribbon>()
  for at, book in books {
    for index in 0..book.episodes.size {
      invariant every ribbon: Ribbon {
        from = ribbon.from
        is_done = from.book < at or (from.book == at and from.index < index)
        found.has(ribbon) == (is_done and is_called_for(books, ribbon))
      }

      found.append(leaving(books, Place { book: at, index }))
    }
  }

  found
}

fn leaving(books: [Book], from: Place) -> List<Ribbon> {
  require from.book < books.size and from.index < books[from.book].episodes.size
  claim every ribbon: Ribbon {
    result.has(ribbon) == (ribbon.from == from and is_called_for(books, ribbon))
  }

  tag = books[from.book].episodes[from.index].tag else return []
  for book in from.book + 1..books.size {
    found = into_book(from, book, books[book].episodes, tag)
    if not found.is_empty() { return found }
  }

  []
}

fn into_book(from: Place, book: Size, episodes: [Episode], tag: Text) -> List<Ribbon> {
  claim result.is_empty() == every episode in episodes { episode.tag != tag }
  claim every ribbon: Ribbon {
    to = ribbon.to
    result.has(ribbon)
      == (ribbon.from == from
        and to.book == book
        and to.index < episodes.size
        and episodes[to.index].tag == tag)
  }

  var found = List<Ribbon>()
  for index, episode in episodes {
    if episode.tag == tag { found.push(Ribbon { from, to: Place { book, index } }) }
  }

  found
}
