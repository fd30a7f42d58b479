// Each pair is the rows that one tag's curve leaves and reaches. The gutter runs from 0 to 120.
fn hops_of(rows: [(Int, Int)]) -> List<Hop> {
  List.filled_by(rows.size, at => {
    (from, to) = (Point { x: 0, y: 52 * rows[at].0 }, Point { x: 120, y: 52 * rows[at].1 })
    Hop { tag: "{at}", from, to, is_level: false }
  })
}

fn gutter_of(hops: [Hop], has_stubs: Bool = false) -> Gutter {
  Gutter.new(Side { edge: 0, has_stubs }, Side { edge: 120, has_stubs }, hops)
}

// They all pass one height.
fn crowd_of(count: Int) -> List<Hop> { hops_of(List.filled_by(count, at => (at, at + 100))) }

test "a curve that's by itself sweeps straight across, even with a crowd further up" {
  hops = crowd_of(16) + [Hop { ..hops_of([(200, 300)])[0], tag: "alone" }]
  gutter = gutter_of(hops)
  expect gutter.waypoints(hops[16]).is_empty() and gutter.room_for("alone") == 14
}

test "curves only get as thin as their crowd makes them" {
  (count, thickness) = each((2, 14), (5, 14), (8, 9), (14, 4), (16, 3), (500, 3))
  expect gutter_of(crowd_of(count)).room_for("0") == thickness
}

test "curves that move together don't cross" {
  falling = gutter_of(hops_of([(0, 10), (1, 11), (2, 12)]))
  expect falling.lanes.values().map(lane => lane.x) == [85, 60, 35]
  rising = gutter_of(hops_of([(10, 0), (11, 1), (12, 2)]))
  expect rising.lanes.values().map(lane => lane.x) == [35, 60, 85]
}

// Sixteen curves at each height may need 17 lanes, if one ends just where another starts.
test "up to 17 lanes have white between them, even between stubs" {
  gutter = gutter_of(crowd_of(each(2..=17)), has_stubs: each(false, true))
  xs = gutter.lanes.values().map(lane => lane.x).sorted()
  for at in 1..xs.size { expect xs[at] - xs[at - 1] >= gutter.room_for("0") + 2 }
}

test "however many lanes there are, none reaches a stub" {
  gutter = gutter_of(crowd_of(each(2..=60)), has_stubs: true)
  for tag, lane in gutter.lanes {
    expect 2 * min(lane.x, 120 - lane.x) - gutter.room_for(tag) > 2 * 17
  }
}

type Row = Int where 0 <= it <= 30

test "it takes no more lanes than there are tracks at one height" (rows: List<(Row, Row)>) {
  for tracks in crowds(hops_of(rows.map(((from, to)) => (Int(from), Int(to))))) {
    passing = tracks.map(track => tracks.count(other => other.top <= track.top <= other.bottom))
    numbers = Set.of(lane_numbers(tracks))
    expect numbers.size == passing.max() and numbers.all(number => 0 <= number < numbers.size)
  }
}
