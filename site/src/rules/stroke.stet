// The path of the brush, from when it touches the paper until it's lifted.
import ./grid { Column, Height, Spot, meter, nearest_height }

// However fast the brush moved, each spot is within a meter of the one before, except where the
// pointer left the frame and came back.
pub type Stroke { pub readonly spots: List<Spot> } where spots.size >= 1

pub fn Stroke.new(start: Spot) -> Stroke { Stroke { spots: [start] } }

// A stroke through some points, each given in meters along and up.
pub fn Stroke.through(points: [(Int, Int)]) -> Stroke {
  spots = points.map(((column, height)) => Spot { column, height: height * meter })
  var stroke = Stroke(spots[0])
  for spot in spots { stroke.extend_to(spot) }
  stroke
}

pub fn Stroke.extend_to(edit self, end: Spot) {
  claim @spots[..old @spots.size] == old @spots and @finish() == end
  claim every spot in @spots[old @spots.size..] { is_between(spot, old @finish(), end) }

  start = @finish()
  (across, up) = (end.column - start.column, end.height - start.height)
  steps = max(across.abs(), up.abs().ceil_div(meter))
  for step in 1..=steps {
    // Rounding the column forward leaves the last spot in each column on the true line.
    @spots.push(Spot {
      column: start.column + across.sign() * (across.abs() * step).ceil_div(steps),
      height: start.height + up * step / steps,
    })
  }
}

spec fn is_between(spot: Spot, one: Spot, other: Spot) -> Bool {
  min(one.column, other.column) <= spot.column <= max(one.column, other.column)
    and min(one.height, other.height) <= spot.height <= max(one.height, other.height)
}

// Goes on from another spot, and draws nothing on the way there.
pub fn Stroke.skip_to(edit self, spot: Spot) {
  if spot != @finish() { @spots.push(spot) }
}

// The stroke's unbroken parts.
pub fn Stroke.pieces(self) -> List<List<Spot>> {
  var pieces = List<List<Spot>>(), from = 0
  for at, spot in @spots {
    if @spots.get(at + 1) is some(next) and are_neighbors(spot, next) { continue }
    pieces.push(@spots[from..at + 1])
    from = at + 1
  }

  pieces
}

fn are_neighbors(one: Spot, other: Spot) -> Bool {
  (one.column - other.column).abs() <= 1 and (one.height - other.height).abs() <= meter
}

pub fn Stroke.start(self) -> Spot {
  claim result == @spots.first()

  @spots[0]
}

pub fn Stroke.finish(self) -> Spot {
  claim result == @spots.last()

  @spots[@spots.size - 1]
}

pub fn Stroke.leftmost(self) -> Column {
  claim every spot in @spots { result <= spot.column }
  claim any spot in @spots { result == spot.column }

  @spots.map(spot => spot.column).min() else panic("a stroke has a spot")
}

pub fn Stroke.rightmost(self) -> Column {
  claim every spot in @spots { result >= spot.column }
  claim any spot in @spots { result == spot.column }

  @spots.map(spot => spot.column).max() else panic("a stroke has a spot")
}

// A height for each column, from the leftmost on. Where the brush doubled back, its last pass wins.
pub fn Stroke.profile(self) -> List<Height> {
  first = @leftmost()
  var heights: List<Height> = List.filled(@rightmost() - first + 1, 0)
  for spot in @spots { heights[spot.column - first] = spot.height }
  heights
}

// Averages each height with its neighbors. The window narrows near the ends, so they stay put.
pub fn smoothed(heights: [Height], radius: Size) -> List<Height> {
  claim result.size == heights.size

  List.filled_by(heights.size, at => {
    reach = min(radius, min(at, heights.size - 1 - at))
    nearest_height(heights[at - reach..at + reach + 1].sum(height => Int(height)) / (2 * reach + 1))
  })
}

test "a fast stroke skips no column" {
  expect Stroke.through([(14, 30), (10, 10)]).profile() == [1000, 1500, 2000, 2500, 3000]
}

test "the last pass over a column wins" {
  expect Stroke.through([(10, 10), (13, 10), (12, 11)]).profile() == [1000, 1000, 1100, 1000]
}

test "a stroke is in one piece until it skips" {
  var stroke = Stroke.through([(10, 10), (13, 30)])
  stroke.skip_to(stroke.finish())
  stroke.skip_to(Spot { column: 13, height: 5000 })
  stroke.extend_to(Spot { column: 15, height: 5000 })
  expect stroke.pieces().map(piece => piece.size) == [21, 3]
}

expect smoothed([0, 0, 900, 0, 300], 1) == [0, 300, 300, 400, 300]
