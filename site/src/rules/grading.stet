// Turns a shaky stroke into a track that a tram could climb.
import ./grid { Height, columns, meter }
import ./stroke { Stroke, smoothed }
import ./track { Track }
import ./valley { Valley }

// One in two, which is about as steep as the rack railway on Mount Pilatus.
pub const steepest = meter / 2

// An end that stops this close to a hill, or to the edge of the picture, was meant to reach it.
const snap_columns = 10

pub fn lay_track(stroke: Stroke, valley: Valley) -> Track {
  claim is_climbable(result.rails)
  claim stroke.leftmost() - 10 <= result.from <= stroke.leftmost()
  claim stroke.rightmost() < result.to() <= stroke.rightmost() + 11

  drawn = stroke.profile()
  (first, last) = (drawn[0], drawn[drawn.size - 1])
  before = shortfall(valley, stroke.leftmost(), first, -1)
  after = shortfall(valley, stroke.rightmost(), last, 1)
  heights = List.filled(before, first) + drawn + List.filled(after, last)
  Track { from: stroke.leftmost() - before, rails: laid(heights) }
}

pub fn laid(heights: [Height]) -> List<Height> { graded(smoothed(smoothed(heights, 8), 8)) }

pub spec fn is_climbable(rails: [Height]) -> Bool {
  every at in 1..rails.size { -50 <= rails[at] - rails[at - 1] <= 50 }
}

// How many columns to add to an end, in the given direction.
pub fn shortfall(valley: Valley, end: Int, height: Height, direction: Int) -> Size {
  for gap in 0..=snap_columns {
    next = end + direction * (gap + 1)
    if next < 0 or next >= columns { return gap }
    if valley.ground[end] <= height < valley.ground[next] { return gap }
  }

  0
}

// Easing from one side alone would push every climb toward the other, so this averages the two.
fn graded(heights: [Height]) -> List<Height> {
  claim result.size == heights.size and is_climbable(result)

  rightward = eased(heights)
  leftward = eased(heights.reversed())
  List.filled_by(heights.size, at => (rightward[at] + leftward[heights.size - 1 - at]) / 2)
}

pub fn eased(heights: [Height]) -> List<Height> {
  claim result.size == heights.size and is_climbable(result)

  var rails = List<Height>()
  for height in heights {
    previous = rails.last() else height
    rails.push(height.clamp(previous - steepest, previous + steepest))
  }

  rails
}
