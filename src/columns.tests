import random
import ./samples { Letter, books_of, generated_books }

fn arranged(words: Str) -> Text { arrange(books_of(words)).map(book => book.name).join(" ") }

test "the book that shares with both others goes between them" {
  expect arranged("ab cd abcd") == "ab abcd cd"
}

test "order counts as well as content" { expect arranged("abcd dcba abdc") == "abcd abdc dcba" }

test "two short books that match aren't parted by long ones" {
  expect arranged("ab abcd...... abcd..... ab") is "ab ab abcd..... abcd......"
    | "abcd...... abcd..... ab ab"
}

test "a tie keeps the typed order" {
  words = each("a", "c b a", "ab ab ab ab", "j i h g f e d c b a")
  expect arranged(words) == words
}

test "more books than a full search can take are still put in line" {
  expect arranged("ab gh cd jk ef bc ij de hi fg") == "ab bc cd de ef fg gh hi ij jk"
}

test "no shuffle makes neighbors more alike" (drawn: List<List<Letter>>, seed: u32) {
  books = arrange(generated_books(drawn))
  scores = similarities(books)
  var order = List.filled_by(books.size, at => at), rng = random.new(seed)
  chosen = total(scores, order)
  for _ in 0..50 {
    rng.shuffle(edit order)
    expect total(scores, order) <= chosen
  }
}
