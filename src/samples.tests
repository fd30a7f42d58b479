// Short ways to write books and handouts in tests, and a plain way to compare two books.
import ./handout { Handout }
import ./outline { Outline }
import ./story { Book, Episode }

// Each word is a book, and each letter is an episode with that tag. A dot has no tag.
pub fn books_of(words: Str) -> List<Book> {
  var books = List<Book>()
  for word in words.words() {
    var episodes = List<Episode>()
    for index, letter in word.char_list() {
      tag: Text? = if letter == '.' { none } else { "{letter}" }
      episodes.push(Episode { reference: "{books.size}:{index}", title: "An episode", tag })
    }

    books.push(Book { name: word, episodes })
  }

  books
}

// There are few tags, so that generated books have parallels, doublets and disagreements.
pub type Letter = a | b | c | d | e | f | g | untagged

pub fn generated_books(drawn: [List<Letter>]) -> List<Book> {
  words = drawn.first_items(6).map(letters => {
    letters.first_items(12)
      .map(letter => if letter is :untagged { "." } else { letter.name })
      .join("")
  })

  books_of(words.join(" "))
}

// The books keep their order, and there's no lesson.
pub fn handout_of(books: [Book]) -> Handout {
  handout.compose(Outline { books }, lesson_names: [], keep_order: true)
}

// The length of the longest run of tags that both books have in the same order.
pub fn common_length(left: Book, right: Book) -> Int {
  var lengths = List.filled(left.episodes.size + 1, List.filled(right.episodes.size + 1, 0))
  for i, one in left.episodes {
    for j, other in right.episodes {
      step = if one.tag is not none and one.tag == other.tag { 1 } else { 0 }
      lengths[i + 1][j + 1] = max(lengths[i][j] + step, max(lengths[i][j + 1], lengths[i + 1][j]))
    }
  }

  lengths[left.episodes.size][right.episodes.size]
}
