import random
import ./samples { Letter, books_of, common_length, generated_books }

fn arranged(words: Str) -> Text { arrange(books_of(words)).map(book => book.name).join(" ") }

test "the book that shares with both others goes between them" {
  expect arranged("ab cd abcd") == "ab abcd cd"
}

test "order counts as well as content" { expect arranged("abcd dcba abdc") == "abcd abdc dcba" }

test "two short books that match aren't parted by long ones" {
  expect arranged("ab abcd...... abcd..... ab") is "ab ab abcd..... abcd......"
    | "abcd...... abcd..... ab ab"
}

test "a tie keeps the typed order" {
  words = each("a", "c b a", "ab ab ab ab", "j i h g f e d c b a")
  expect arranged(words) == words
}

test "more books than a full search can take are still put in line" {
  expect arranged("ab gh cd jk ef bc ij de hi fg") == "ab bc cd de ef fg gh hi ij jk"
}

test "no shuffle makes neighbors more alike" (drawn: List<List<Letter>>, seed: u32) {
  books = arrange(generated_books(drawn))
  scores = similarities(books)
  var order = List.filled_by(books.size, at => at), rng = random.new(seed)
  chosen = total(scores, order)
  for _ in 0..50 {
    rng.shuffle(edit order)
    expect total(scores, order) <= chosen
  }
}

fn count_parallel(book: Book, other: Book) -> Int {
  book.episodes.count(
    one => one.tag is not none and other.episodes.any(told => told.tag == one.tag)
  )
}

test "likeness is half shared episodes, and half shared order" (drawn: List<List<Letter>>) {
  books = generated_books(drawn)
  scores = similarities(books)
  for i, one in books {
    for j, other in books {
      if i == j { continue }
      size = F64(one.episodes.size + other.episodes.size)
      shared = F64(count_parallel(one, other) + count_parallel(other, one)) / size
      in_order = F64(2 * common_length(one, other)) / size
      expect (F64(scores[i][j]) - 1_000_000.0 * (shared + in_order) / 2.0).abs() < 1.0
    }
  }
}

// The most that the books in `rest` can add, in any order, after `last`.
fn best_total(scores: [List<Int>], last: Int, rest: [Int]) -> Int {
  var best = 0
  for next in rest {
    best = max(best, scores[last][next] + best_total(scores, next, rest.filter(at => at != next)))
  }

  best
}

test "for up to eight books, no order makes neighbors more alike" {
  size = each(3..=8)
  var rng = random.new(u32(each(0..8))), scores = List.filled(size, List.filled(size, 0))
  for one in 0..size {
    for other in 0..one {
      scores[one][other] = rng.below(100)
      scores[other][one] = scores[one][other]
    }
  }

  order = best_order(scores)
  totals = order.map(first => best_total(scores, first, order.filter(at => at != first)))
  expect total(scores, order) == totals.max()
}
