// Finds the episodes of the week's lesson.
import ./story { Book, Place }

// `places` go book by book, from left to right. There's a title for each name that has one.
pub data Lesson { titles: List<Text> = [], places: List<Place> = [] }

pub data Unknown { name: Text }

// Each name is a tag, or a book and a reference, as in "Luke 7:11-17".
pub fn find(books: [Book], names: [Text]) -> Lesson {
  var titles = List<Text>(), named = List<Place>()
  for name in names {
    key = story.key(name)
    found = places_where(books, place => is_named(books, place, key))
    if found.is_empty() { fail Unknown { name } }

    title = found.map(place => story.episode(books, place).title).first_where(it => it.size > 0)
    if title is some(text) { titles.push_unique(text) }
    named.append(found)
  }

  Lesson { titles, places: places_where(books, place => goes_with(books, place, named)) }
}

fn is_named(books: [Book], place: Place, key: Text) -> Bool {
  episode = story.episode(books, place)
  episode.tag == key or story.key("{books[place.book].name} {episode.reference}") == key
}

// Whether this is one of the named episodes, or a parallel of one.
fn goes_with(books: [Book], place: Place, named: [Place]) -> Bool {
  tag = story.episode(books, place).tag
  named.any(other => other == place or (tag is not none and story.episode(books, other).tag == tag))
}

fn places_where(books: [Book], is_wanted: fn(Place) -> Bool) -> List<Place> {
  var places = List<Place>()
  for book, telling in books {
    for index in 0..telling.episodes.size {
      if is_wanted(Place { book, index }) { places.push(Place { book, index }) }
    }
  }

  places
}
