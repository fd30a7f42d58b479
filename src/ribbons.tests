import ./samples { books_of }

fn joined(words: Str) -> Text {
  find(books_of(words))
    .map(ribbon => "{ribbon.from.book}:{ribbon.from.index}-{ribbon.to.book}:{ribbon.to.index}")
    .join(" ")
}

test "a ribbon goes from each book to the next" { expect joined("a a a") == "0:0-1:0 1:0-2:0" }
test "a ribbon passes a book that lacks it" { expect joined("a b .a") == "0:0-2:1" }
test "both tellings of a doublet are joined" { expect joined("a a.a") == "0:0-1:0 0:0-1:2" }
test "the same title with no tag joins nothing" { expect joined(".. ..") == "" }
test "a book isn't joined to itself" { expect joined("aa b") == "" }
