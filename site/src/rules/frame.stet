// The part of the plate that shows, and what a pointer draws as it moves in and out of that.
import ./grid { Height, Spot, columns, highest_stroke, meter }
import ./scene { Brush }
import ./stroke { Stroke }

// A brush draws no lower than this, so that a tram stays in the picture.
const lowest_stroke = 2 * meter

// Where the pointer is, in centimeters from the plate's bottom left. It may be far off the plate.
pub data Position { x: Int, y: Int }

// Its edges are inside it, and are in centimeters too.
pub data Frame { left: Int, right: Int, bottom: Height, top: Height }
  where 0 <= left <= right < columns * meter and bottom <= top

pub fn drawable_height(height: Int) -> Height { height.clamp(lowest_stroke, highest_stroke) }

// The least and the greatest height that a brush is used at.
fn Frame.reach(self, brush: Brush) -> (Height, Height) {
  if brush == :eraser { (@bottom, @top) } else { (drawable_height(@bottom), drawable_height(@top)) }
}

// The nearest spot to a position that the brush can reach.
pub fn Frame.spot(self, brush: Brush, position: Position) -> Spot {
  (low, high) = @reach(brush)
  Spot { column: position.x.clamp(@left, @right) / meter, height: position.y.clamp(low, high) }
}

// Adds what's drawn by one straight move of the pointer.
pub fn Frame.trace(self, edit stroke: Stroke, brush: Brush, from: Position, to: Position) {
  spec count = old stroke.spots.size
  claim stroke.spots[..count] == old stroke.spots
  claim every spot in stroke.spots[count..] { @allows(brush, spot) }

  // Nothing is drawn from beside the frame, and nothing is rubbed out from above or below it.
  spec is_beside = max(from.x, to.x) < @left or min(from.x, to.x) > @right
  spec is_over_or_under = max(from.y, to.y) < @bottom or min(from.y, to.y) > @top
  claim if is_beside or (brush == :eraser and is_over_or_under) { stroke == old stroke }

  // Otherwise a brush that draws gets as far along as the pointer did, or to the side that it
  // crossed.
  claim if brush != :eraser and not is_beside {
    stroke.finish().column == to.x.clamp(@left, @right) / 100
  }

  corners = @corners(brush, from, to).map(corner => @spot(brush, corner))
  stroke.skip_to(corners.first() else return)
  for corner in corners { stroke.extend_to(corner) }
}

// The spot's column shows in the frame. The eraser is inside it, and a brush that draws is 2 to 128
// m up.
spec fn Frame.allows(self, brush: Brush, spot: Spot) -> Bool {
  @left < 100 * (spot.column + 1)
    and 100 * spot.column <= @right
    and if brush == :eraser { @bottom <= spot.height <= @top } else { 200 <= spot.height <= 12800 }
}

// The brush goes straight from each of these to the next.
fn Frame.corners(self, brush: Brush, from: Position, to: Position) -> List<Position> {
  (start, end) = between_sides(from, to, @left, @right) else return []
  (low, high) = @reach(brush)
  within: List<Position> = match between_heights(start, end, low, high) {
    some((first, last)) => [first, last]
    none => []
  }

  // Above and below the frame, the eraser is lifted, and any other brush is held at the edge.
  if brush == :eraser { within } else { [start] + within + [end] }
}

// The two ends of the part of a move that's neither left of `left` nor right of `right`.
fn between_sides(from: Position, to: Position, left: Int, right: Int) -> (Position, Position)? {
  if max(from.x, to.x) < left or min(from.x, to.x) > right { return none }
  (toward(from, to, from.x.clamp(left, right)), toward(to, from, to.x.clamp(left, right)))
}

fn between_heights(from: Position, to: Position, low: Int, high: Int) -> (Position, Position)? {
  (start, end) = try between_sides(from.flipped(), to.flipped(), low, high)
  (start.flipped(), end.flipped())
}

fn Position.flipped(self) -> Position { Position { x: @y, y: @x } }

// Where a move gets to `x`.
fn toward(from: Position, to: Position, x: Int) -> Position {
  require min(from.x, to.x) <= x <= max(from.x, to.x)
  claim result.x == x and min(from.y, to.y) <= result.y <= max(from.y, to.y)

  if x == from.x { return from }
  Position { x, y: from.y + (to.y - from.y) * (x - from.x) / (to.x - from.x) }
}
