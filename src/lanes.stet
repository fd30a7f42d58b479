// Takes curves across the gutter between two columns. Two that swept straight across could run
// along each other, so where several pass one height, each tag goes up or down a lane of its own.
import ./drawing { Point }
import ./charts { panel_padding }
import ./routes { Hop }
import ./stubs

pub const thinnest = 3
pub const thickest = drawing.gold_curve_thickness
const white = 2  // the least space between two lanes' curves

pub type Thickness = Int where thinnest <= it <= thickest

// One of the panels' edges that a gutter lies between.
pub data Side { edge: Int, has_stubs: Bool }

// How far into the gutter curves keep straight, so as to miss any stubs.
fn Side.clearance(self) -> Int {
  if @has_stubs { stubs.overhang } else { panel_padding }
}

// The heights that one tag's curves pass. A doublet's curves share a track, and so a lane.
data Track { tag: Text?, top: Int, bottom: Int, entries: Set<Int> = Set() } where top <= bottom

fn Track.is_falling(self) -> Bool { @entries.has(@top) }

// What a crowd's lanes share. They run from the x at `first` to the one at `last`.
data Bundle { first: Int, last: Int, thickness: Thickness }

data Lane { x: Int, bundle: Bundle }

// A curve that's by itself has no lane. `dodges` go by height, and say how far down to move the
// curve that enters there. The one that leaves there moves as far up.
pub type Gutter { left: Side, right: Side, lanes: Map<Text?, Lane>, dodges: Map<Int, Int> }

pub fn Gutter.new(left: Side, right: Side, hops: [Hop]) -> Gutter {
  var gutter = Gutter { left, right, lanes: Map(), dodges: Map() }
  exits = Map.of(hops, hop => (hop.to.y, hop.tag))
  heights = Set.of(hops.flat_map(hop => [hop.from.y, hop.to.y])).keys().sorted()
  for crowd in crowds(hops) {
    if crowd.size > 1 { gutter.add_crowd(crowd, exits, heights) }
  }

  gutter
}

// Groups the tracks so that no height is in two groups. Each is in order of its tracks' tops.
fn crowds(hops: [Hop]) -> List<List<Track>> {
  var tracks = Map<Text?, Track>()
  for hop in hops {
    if hop.is_level { continue }

    (top, bottom) = (min(hop.from.y, hop.to.y), max(hop.from.y, hop.to.y))
    edit track = tracks.get_or_insert(hop.tag, Track { tag: hop.tag, top, bottom })
    track.top = min(track.top, top)
    track.bottom = max(track.bottom, bottom)
    track.entries.add(hop.from.y)
  }

  var groups = List<List<Track>>(), lowest = Int.min_value()

  // No two tie, so the order that they're drawn in, which the lesson changes, moves nothing.
  for track in tracks.values().sorted_by(it => (it.top, not it.is_falling())) {
    if groups.is_empty() or track.top > lowest { groups.push([]) }
    groups[groups.size - 1].push(track)
    lowest = max(lowest, track.bottom)
  }

  groups
}

// Numbers the tracks' lanes from 0, left to right. If they're in order of their tops, it takes no
// more lanes than there are tracks at one height.
fn lane_numbers(tracks: [Track]) -> List<Int> {
  claim result.size == tracks.size

  // Two tracks that pass the same height never share a lane.
  claim every later in 0..tracks.size {
    every earlier in 0..later {
      if result[earlier] == result[later] { tracks[earlier].bottom < tracks[later].top }
    }
  }

  // `ends` has how far down each lane is taken. `first` falls as lanes are added on the left.
  var numbers = List<Int>(), ends = List<Int>(), first = 0
  for done, track in tracks {
    invariant numbers.size == done and every at, number in numbers {
      0 <= number - first < ends.size and tracks[at].bottom <= ends[number - first]
    }

    invariant every later in 0..done {
      every earlier in 0..later {
        if numbers[earlier] == numbers[later] { tracks[earlier].bottom < tracks[later].top }
      }
    }

    // Curves that fall together don't cross if each is left of the last, or right if they rise.
    free = if track.is_falling() {
      ends.find_last_where(end => end < track.top)
    } else {
      ends.find_where(end => end < track.top)
    }

    if free is some(at) {
      ends[at] = track.bottom
      numbers.push(first + at)
    } else if track.is_falling() {
      ends.insert(0, track.bottom)
      first -= 1
      numbers.push(first)
    } else {
      numbers.push(first + ends.size)
      ends.push(track.bottom)
    }
  }

  numbers.map(number => number - first)
}

// `exits` has the tag that leaves at each height, and `heights` is where any ribbon enters or
// leaves.
fn Gutter.add_crowd(edit self, tracks: [Track], exits: Map<Int, Text?>, heights: [Int]) {
  numbers = lane_numbers(tracks)
  count = 1 + (numbers.max() else panic("a crowd has tracks"))
  number_of = Map.of_pairs(List.filled_by(tracks.size, at => (tracks[at].tag, numbers[at])))

  // A curve on its way in would run along one on its way out, if that has a lane further left.
  var clashes = List<(Int, Bool)>()
  for at, track in tracks {
    for y in track.entries {
      if exits.get(y) is some(tag) and number_of.get(tag) is some(other) and other < numbers[at] {
        clashes.push((y, y < track.bottom))
      }
    }
  }

  // Between stubs there's room for 17 of the thinnest. Any more are squeezed, and may overlap.
  (left, right) = (@left.edge + @left.clearance(), @right.edge - @right.clearance())
  pitch = max((right - left) / (count + 1), thinnest + white)
  width = min(pitch * (count - 1), right - left - 2 * thinnest)
  var thickness = min(pitch - white, thickest)
  for (y, _) in clashes { thickness = min(thickness, room_to_dodge(heights, y)) }

  first = (left + right - width) / 2
  bundle = Bundle { first, last: first + width, thickness }
  for at, track in tracks {
    @lanes[track.tag] = Lane { x: first + width * numbers[at] / (count - 1), bundle }
  }

  dodge = (thickness + white).ceil_div(2)
  for (y, is_down) in clashes {
    @dodges[y] = if is_down { dodge } else { -dodge }
  }
}

// How thick two curves at this height can be, and part without reaching the ribbons next to them.
// Those are at least half a row away, and may be level ones, or be dodging too.
fn room_to_dodge(heights: [Int], y: Int) -> Int {
  at = heights.partition_point(height => height < y)
  neighbors = [at - 1, at + 1].filter_map(next => heights.get(next))
  nearest = neighbors.map(height => (height - y).abs()).min() else panic("a curve has two ends")
  nearest / 2 - white - 1
}

// How thick this tag's curves can be here.
pub fn Gutter.room_for(self, tag: Text?) -> Thickness {
  @lanes.get(tag)?.bundle.thickness else thickest
}

// Returns the points that a ribbon goes through between the hop's two ends.
pub fn Gutter.waypoints(self, hop: Hop) -> List<Point> {
  if hop.from.y == hop.to.y { return [] }

  // It may only bend between these.
  reach = @room_for(hop.tag).ceil_div(2)
  start = Point { x: @left.edge + @left.clearance() + reach, y: hop.from.y }
  end = Point { x: @right.edge - @right.clearance() - reach, y: hop.to.y }
  var points = List<Point>()
  if @lanes.get(hop.tag) is some(lane) {
    inward = if @dodges.get(start.y) is some(down) {
      Point { x: lane.bundle.first, y: start.y + down }
    } else {
      start
    }

    outward = if @dodges.get(end.y) is some(up) {
      Point { x: lane.bundle.last, y: end.y - up }
    } else {
      end
    }

    points = [start, inward] + lane.between(inward, outward) + [outward, end]
    points.dedup()
  } else {
    if @left.has_stubs { points.push(start) }
    if @right.has_stubs { points.push(end) }
  }

  points
}

// Turns into the lane, and out of it again. A wider turn could graze another curve's.
fn Lane.between(self, from: Point, to: Point) -> List<Point> {
  drop = to.y - from.y
  widest = min(drop.abs() / 2, @bundle.thickness + white)
  (turn_in, turn_out) = (min(@x - from.x, widest), min(to.x - @x, widest))
  [
    Point { x: @x - turn_in, y: from.y },
    Point { x: @x, y: from.y + turn_in * drop.sign(), is_upright: true },
    Point { x: @x, y: to.y - turn_out * drop.sign(), is_upright: true },
    Point { x: @x + turn_out, y: to.y },
  ]
}
