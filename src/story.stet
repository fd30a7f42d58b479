// What a teacher supplies: several tellings of a story, each with its episodes in order.
import unicode

// Episodes with the same tag are parallel. A tag is kept in the form that `key` gives.
pub data Episode { reference: Text, title: Text = "", tag: Text? = none }

pub data Book { name: Text, episodes: List<Episode> }

// Which episode of which book, counting from 0.
pub data Place { book: Size, index: Size }

pub fn episode(books: [Book], place: Place) -> read Episode {
  books[place.book].episodes[place.index]
}

// Returns each tag that only one book uses, with that book's name. It's often a misspelling.
pub fn lone_tags(books: [Book]) -> List<(Text, Text)> {
  var users = Map<Text, List<Text>>()
  for book in books {
    for told in book.episodes {
      if told.tag is some(tag) { users.get_or_insert(tag, []).push_unique(book.name) }
    }
  }

  var lone = List<(Text, Text)>()
  for tag, names in users {
    if names is [name] { lone.push((tag, name)) }
  }

  lone
}

// Returns what a teacher sees of typed text, without the spaces around it or any invisible
// characters, such as a zero-width space. Those can shape a word, so draw the text as it was typed.
pub fn visible(text: Str) -> Text {
  var kept = ""
  for c in text.chars {
    if not unicode.is_default_ignorable(c) { kept.push_char(c) }
  }

  unicode.trim(kept)
}

pub fn looks_blank(text: Str) -> Bool { visible(text).is_empty() }

// Returns the form in which typed names are compared, which ignores case and extra spaces.
pub fn key(name: Str) -> Text { unicode.name_key(unicode.words(visible(name)).join(" ")) }

expect key(" The  STORM ") == "the storm"
expect key("\u{200e} the \u{200b} st\u{ad}orm") == "the storm"
