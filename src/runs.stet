// Finds the best run of matches that two sequences have in the same order.

// Matches a position in one sequence with a position in the other.
pub data Match { left: Size, right: Size, weight: Size = 1 }

// A run's total weight, and the index of its last match.
data Run { weight: Int = 0, last: Int? = none }

// Returns the indexes of the heaviest run of matches that rises strictly on both sides, in order.
pub fn heaviest(matches: [Match]) -> List<Int> {
  // Matches with the same `right` go by falling `left`, so that none of them extends another.
  order =
    List.filled_by(matches.size, at => at).sorted_by(at => (matches[at].right, -matches[at].left))
  left_size = (matches.map(each => each.left).max() else return []) + 1

  var best = BestRuns { tree: List.filled(left_size + 1, Run {}) }
  var previous: List<Int?> = List.filled(matches.size, none)
  for at in order {
    before = best.ending_before(matches[at].left)
    previous[at] = before.last
    best.add(matches[at].left, Run { weight: before.weight + matches[at].weight, last: at })
  }

  var run = List<Int>(), last = best.ending_before(left_size).last
  while last is some(at) {
    run.push(at)
    last = previous[at]
  }

  run.reversed()
}

// A Fenwick tree of the heaviest runs so far, by the left position where they end.
type BestRuns { tree: List<Run> }

fn BestRuns.ending_before(self, left: Int) -> Run {
  var best = Run {}, node = left
  while node > 0 {
    if @tree[node].weight > best.weight { best = @tree[node] }
    node -= node & -node
  }

  best
}

fn BestRuns.add(edit self, left: Int, run: Run) {
  var node = left + 1
  while node < @tree.size {
    if run.weight > @tree[node].weight { @tree[node] = run }
    node += node & -node
  }
}
