// The part of the plate that shows, and what a pointer draws as it moves in and out of that.
import ./grid { Height, Spot, columns, meter, sky_height }
import ./scene { Brush }
import ./stroke { Stroke }

// A brush that draws keeps this far from the top and the bottom, so that a tram stays in the
// picture.
const top_margin = 7 * meter
const bottom_margin = 2 * meter

// Where the pointer is, in centimeters from the plate's bottom left. It may be far off the plate.
pub data Position { x: Int, y: Int }

// Its edges are inside it, and are in centimeters too.
pub data Frame { left: Int, right: Int, bottom: Height, top: Height }
  where 0 <= left <= right < columns * meter and bottom <= top

pub fn drawable_height(height: Int) -> Height {
  height.clamp(bottom_margin, sky_height - top_margin)
}

// Where the brush is held, for a pointer at this position.
pub fn Frame.spot(self, brush: Brush, position: Position) -> Spot {
  height = position.y.clamp(@bottom, @top)
  Spot {
    column: position.x.clamp(@left, @right) / meter,
    height: if brush == :eraser { height } else { drawable_height(height) },
  }
}

// Adds what's drawn by one straight move of the pointer.
pub fn Frame.trace(self, edit stroke: Stroke, brush: Brush, from: Position, to: Position) {
  claim stroke.spots[..old stroke.spots.size] == old stroke.spots
  claim if brush == :eraser {
    every spot in stroke.spots[old stroke.spots.size..] { @shows(spot) }
  }

  corners = @corners(brush, from, to).map(corner => @spot(brush, corner))
  stroke.skip_to(corners.first() else return)
  for corner in corners { stroke.extend_to(corner) }
}

spec fn Frame.shows(self, spot: Spot) -> Bool {
  @left < 100 * (spot.column + 1) and 100 * spot.column <= @right and @bottom <= spot.height <= @top
}

// The brush goes straight from each of these to the next.
fn Frame.corners(self, brush: Brush, from: Position, to: Position) -> List<Position> {
  if brush != :eraser { return [from, to] }

  (start, end) = between_sides(from, to, @left, @right) else return []
  (first, last) = between_heights(start, end, @bottom, @top) else return []
  [first, last]
}

// The two ends of the part of a move that's neither left of `left` nor right of `right`.
fn between_sides(from: Position, to: Position, left: Int, right: Int) -> (Position, Position)? {
  if max(from.x, to.x) < left or min(from.x, to.x) > right { return none }
  (toward(from, to, from.x.clamp(left, right)), toward(to, from, to.x.clamp(left, right)))
}

fn between_heights(from: Position, to: Position, low: Int, high: Int) -> (Position, Position)? {
  (start, end) = try between_sides(from.flipped(), to.flipped(), low, high)
  (start.flipped(), end.flipped())
}

fn Position.flipped(self) -> Position { Position { x: @y, y: @x } }

// Where a move gets to `x`.
fn toward(from: Position, to: Position, x: Int) -> Position {
  if x == from.x { return from }
  Position { x, y: from.y + (to.y - from.y) * (x - from.x) / (to.x - from.x) }
}
