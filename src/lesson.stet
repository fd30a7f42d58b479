// Finds the episodes of the week's lesson.
import ./ribbons { is_in, tag_at }
import ./story { Book, Place }

// `places` go book by book, from left to right. There's a title for each name that has one.
pub data Lesson { titles: List<Text> = [], places: List<Place> = [] }

pub data Unknown { name: Text }

// `key` is this episode's tag, or its book and its reference.
spec fn answers_to(books: [Book], place: Place, key: Text) -> Bool {
  is_in(books, place) and (tag_at(books, place) == key or reading_key(books, place) == key)
}

// These are one episode, or the teacher gave them the same tag.
spec fn tell_the_same(books: [Book], one: Place, other: Place) -> Bool {
  one == other or (tag_at(books, one) is not none and tag_at(books, one) == tag_at(books, other))
}

// The teacher named this episode, or a parallel of it.
pub spec fn is_taught(books: [Book], names: [Text], place: Place) -> Bool {
  any name in names {
    any named: Place {
      answers_to(books, named, story.key(name)) and tell_the_same(books, named, place)
    }
  }
}

// Each name is a tag, or a book and a reference, as in "Luke 7:11-17".
pub fn find(books: [Book], names: [Text]) -> Lesson {
  claim if succeeds {
    every place: Place { result.places.has(place) == is_taught(books, names, place) }
  }

  // A lesson is never highlighted in one book and missed in another.
  claim if succeeds {
    every one: Place, other: Place {
      if tell_the_same(books, one, other) { result.places.has(one) == result.places.has(other) }
    }
  }

  // It's refused just when one of its names finds nothing.
  claim succeeds == every name in names {
    any place: Place { answers_to(books, place, story.key(name)) }
  }

  var titles = List<Text>(), named = List<Place>()
  for at, name in names {
    invariant every place: Place {
      named.has(place)
        == any earlier in names[..at] { answers_to(books, place, story.key(earlier)) }
    }

    found = named_by(books, story.key(name))
    if found.is_empty() { fail Unknown { name } }
    prove answers_to(books, found[0], story.key(name))

    told_as = found.map(place => story.episode(books, place).title)
    if told_as.first_where(it => not story.looks_blank(it)) is some(title) {
      if not titles.any(it => story.visible(it) == story.visible(title)) { titles.push(title) }
    }

    named.append(found)
  }

  Lesson { titles, places: with_parallels(books, named) }
}

fn named_by(books: [Book], key: Text) -> List<Place> {
  claim every place: Place { result.has(place) == answers_to(books, place, key) }

  all_places(books).filter(place => {
    story.episode(books, place).tag == key or reading_key(books, place) == key
  })
}

fn reading_key(books: [Book], place: Place) -> Text {
  story.key("{books[place.book].name} {story.episode(books, place).reference}")
}

fn with_parallels(books: [Book], named: [Place]) -> List<Place> {
  proved require every place in named { is_in(books, place) }
  claim every place: Place {
    result.has(place) == any other in named { tell_the_same(books, other, place) }
  }

  all_places(books).filter(place => goes_with(books, place, named))
}

// Whether this is one of the named episodes, or a parallel of one.
fn goes_with(books: [Book], place: Place, named: [Place]) -> Bool {
  tag = story.episode(books, place).tag
  named.any(other => other == place or (tag is not none and story.episode(books, other).tag == tag))
}

fn all_places(books: [Book]) -> List<Place> {
  claim every place: Place { result.has(place) == is_in(books, place) }

  var places = List<Place>()
  for book, telling in books {
    for index in 0..telling.episodes.size {
      invariant every place: Place {
        is_done = place.book < book or (place.book == book and place.index < index)
        places.has(place) == (is_done and is_in(books, place))
      }

      places.push(Place { book, index })
    }
  }

  places
}
