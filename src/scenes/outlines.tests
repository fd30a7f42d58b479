// The outlines that several files of tests share.

pub const lake = """
  title: By the lake
  [Matthew]
  8:23-27 | Calming the storm | storm
  13:1-9  | The sower         | sower
  [Mark]
  4:1-9   | The sower         | sower
  4:26-29 | The growing seed
  4:35-41 | Calming the storm | storm
  """

pub const level_outline = """
  [Mark]
  4:1-9 | The sower | sower
  4:26-29 | The growing seed
  4:35-41 | Calming the storm | storm
  [Luke]
  8:4-8 | The sower | sower
  8:22-25 | Calming the storm | storm
  """

pub const one_row = "[Mark]\n4:35-41 | The storm | storm\n[Luke]\n8:22-25 | The storm | storm\n"

pub const doublet = """
  [Mark]
  8:11-13 | Asking for a sign | sign
  8:14-21 | The yeast | yeast
  [Matthew]
  12:38-42 | The sign of Jonah | sign
  16:1-4 | Asking for a sign | sign
  16:5-12 | The yeast | yeast
  """

pub const galilee: Str = embed "../../examples/galilee.txt"

// Eight tags curve past the middle book.
pub fn five_books() -> Text {
  ["abxcd", "efxgh", "x", "dcxba", "hgxfe"]
    .map(book => {
      "[{book}]\n" + book.char_list().map(tag => "{tag} | | {tag}\n").join("")
    })
    .join("")
}
