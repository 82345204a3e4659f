// Where a river flows on the plate. The engraver and the eraser both go by this. Lengths here are
// in meters.
import ./grid { Spot, columns, meter }
import ./runs { Run }
import ./valley { Valley }

const reach_spacing = 0.55

// A river's two banks, at one height on the plate.
pub data Reach { y: F64, left: F64, right: F64 }

// A river winds toward the viewer, and widens as it comes. It spreads only well under the skyline,
// so it never seems to reach the foot of a pier.
pub fn course(valley: Valley, river: Run<Bool>) -> List<Reach> {
  level = ground_at(valley, F64(river.from))
  var reach = Reach { y: level, left: F64(river.from), right: F64(river.to) }
  var reaches: List<Reach> = [reach]
  while reach.y > 0.0 {
    reach.y -= reach_spacing
    depth = level - reach.y
    bend = 0.75 * (2.4 * depth.sqrt() + F64(river.from % 7)).sin()
    spread = 0.5 / (1.0 + depth / 12.0)
    (left, right) = (reach.left + bend - spread, reach.right + bend + spread)
    if ground_at(valley, left) > reach.y + 1.0 { reach.left = left }
    if ground_at(valley, right) > reach.y + 1.0 { reach.right = right }
    reaches.push(reach)
  }

  reaches
}

pub fn Reach.is_near(self, spot: Spot, distance: F64) -> Bool {
  @y.is_near(F64(spot.height) / F64(meter), distance)
    and @left - distance <= F64(spot.column) + 0.5 <= @right + distance
}

pub fn ground_at(valley: Valley, x: F64) -> F64 {
  F64(valley.ground[x.to_int_clamped(0, columns - 1)]) / F64(meter)
}
