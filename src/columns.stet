// Chooses the order of the columns, so that similar books are neighbors.
import ./runs { Match }
import ./story { Book }

// Trying every order of this many books takes 40,320 tries.
const most_for_full_search = 8

// Returns the books from left to right. They only move if that makes neighbors more alike.
pub fn arrange(books: [Book]) -> List<Book> {
  claim is_permutation(result, books)

  order = best_order(similarities(books))
  order.map(at => books[at])
}

fn similarities(books: [Book]) -> List<List<Int>> {
  var scores = List.filled(books.size, List.filled(books.size, 0))
  for one in 0..books.size {
    for other in 0..one {
      scores[one][other] = similarity(books[one], books[other])
      scores[other][one] = scores[one][other]
    }
  }

  scores
}

// In millionths. Half is for the share of the two books' episodes that have a parallel in the
// other, and half for the share that's in their longest common run.
fn similarity(left: Book, right: Book) -> Int {
  var positions = Map<Text, List<Int>>()
  for index, episode in right.episodes {
    if episode.tag is some(tag) { positions.get_or_insert(tag, []).push(index) }
  }

  var matches = List<Match>()
  for index, episode in left.episodes {
    if episode.tag is some(tag) and positions.get(tag) is some(parallels) {
      for parallel in parallels { matches.push(Match { left: index, right: parallel }) }
    }
  }

  if matches.is_empty() { return 0 }
  shared =
    Set.of(matches.map(each => each.left)).size + Set.of(matches.map(each => each.right)).size
  in_order = 2 * runs.heaviest(matches).size
  500_000 * (shared + in_order) / (left.episodes.size + right.episodes.size)
}

fn best_order(scores: [List<Int>]) -> List<Int> {
  claim is_permutation(result, range_list(0, scores.size))

  typed = List.filled_by(scores.size, at => at)
  var order = if typed.size <= most_for_full_search {
    search(scores, typed, 0)
  } else {
    improve(scores, typed)
  }

  // A mirror image is just as good, so start from the end that was typed first.
  if order.size > 1 and order[0] > order[order.size - 1] { order.reverse() }
  order
}

// Returns the best of all the orders that begin with the first `fixed` books of `order`.
fn search(scores: [List<Int>], order: [Int], fixed: Int) -> List<Int> {
  claim is_permutation(result, order)

  var best = copy order
  for next in fixed..order.size {
    var start = copy order
    start.swap(fixed, next)
    candidate = search(scores, start, fixed + 1)
    if total(scores, candidate) > total(scores, best) { best = candidate }
  }

  best
}

fn total(scores: [List<Int>], order: [Int]) -> Int {
  var sum = 0
  for at in 1..order.size { sum += scores[order[at - 1]][order[at]] }
  sum
}

// Reverses one stretch of columns after another, for as long as that helps.
fn improve(scores: [List<Int>], typed: [Int]) -> List<Int> {
  claim is_permutation(result, typed)

  var order = copy typed, has_changed = true
  while has_changed {
    has_changed = false
    for last in 0..order.size {
      for first in 0..last {
        if gain_from_reversing(scores, order, first, last) > 0 {
          order[first..last + 1].reverse()
          has_changed = true
        }
      }
    }
  }

  order
}

// Only the books at the stretch's two ends get new neighbors.
fn gain_from_reversing(scores: [List<Int>], order: [Int], first: Int, last: Int) -> Int {
  (start, end) = (order[first], order[last])
  var gain = 0
  if order.get(first - 1) is some(before) { gain += scores[before][end] - scores[before][start] }
  if order.get(last + 1) is some(after) { gain += scores[after][start] - scores[after][end] }
  gain
}
