type Small = Int where 0 <= it <= 7

// Tries every rising run that can follow these positions.
fn best_weight(matches: [Match], left: Int, right: Int) -> Int {
  var best = 0
  for next in matches {
    if next.left > left and next.right > right {
      best = max(best, next.weight + best_weight(matches, next.left, next.right))
    }
  }

  best
}

test "finds a rising run that no other outweighs" (drawn: List<(Small, Small, Small)>) {
  matches = drawn.first_items(24).map(((left, right, weight)) => Match { left, right, weight })
  run = heaviest(matches).map(at => matches[at])
  for at in 1..run.size {
    expect run[at - 1].left < run[at].left and run[at - 1].right < run[at].right
  }

  expect run.sum(each => each.weight) == best_weight(matches, -1, -1)
}

test "one match that moved far doesn't break the run" {
  matches = [(0, 3), (1, 0), (2, 1), (3, 2)].map(((left, right)) => Match { left, right })
  expect heaviest(matches) == [1, 2, 3]
}

expect heaviest([]).is_empty()
