// What Alter makes of a line, or of two that it joins.
import ./grading { eased, is_climbable, laid, shortfall, steepest }
import ./grid { Height, nearest_height }
import ./stroke { Stroke }
import ./track { Track, shortest_track }
import ./valley { Valley }

// New rails are eased into the old over this many columns on each side. Any others must stay.
const easing_columns = 10

// The old rails on each side of a stroke. They're the same line, unless the stroke joins two.
pub data Sides { left: Track, right: Track }

// The two ends of the old rails. Behind the stroke, a joined line may run on past the taken one.
fn Sides.from(self) -> Int { min(@left.from, @right.from) }

fn Sides.to(self) -> Int { max(@left.to(), @right.to()) }

// Whether a tram could climb between the rails that must stay.
pub fn Sides.can_be_linked(self, stroke: Stroke) -> Bool {
  (before, after) = anchors(stroke)
  not (@left.crosses(before) and @right.crosses(after))
    or (@left.rail(before) - @right.rail(after)).abs() <= steepest * (after - before)
}

// The one line that's made of both sides and the stroke.
pub fn Sides.linked(self, stroke: Stroke, valley: Valley) -> Track {
  proved require is_climbable(@left.rails) and is_climbable(@right.rails) and @can_be_linked(stroke)
  proved require stroke.leftmost() - 10 < @left.to() and @right.from <= stroke.rightmost() + 10
  proved require @from() == @left.from or @from() >= stroke.leftmost() - 10
  proved require @to() == @right.to() or @to() <= stroke.rightmost() + 11
  claim is_climbable(result.rails) and @are_linked_by(result, stroke)

  (before, after) = anchors(stroke)
  wish = @wished(stroke, valley)
  (from, to) = (min(@from(), wish.from), max(@to(), wish.to()))
  rails = List.filled_by(to - from, at => {
    column = from + at
    if column <= before {
      @left.rail(column)
    } else if column >= after {
      @right.rail(column)
    } else {
      @given_way(wish.rail(column), column, before, after)
    }
  })

  Track { from, rails }
}

// The line has the old rails wherever they're over 10 m from the stroke. It ends where the
// outermost of them did, unless the stroke went past that, and then at most 10 m beyond the stroke.
pub spec fn Sides.are_linked_by(self, line: Track, stroke: Stroke) -> Bool {
  (first, last) = (stroke.leftmost(), stroke.rightmost())
  (from, to) = (min(@left.from, @right.from), max(@left.to(), @right.to()))
  line.has_rails_of(@left, @left.from, first - 10)
    and line.has_rails_of(@right, last + 11, @right.to())
    and (if first < from { first - 10 <= line.from <= first } else { line.from == from })
    and (if last >= to { last < line.to() <= last + 11 } else { line.to() == to })
}

// The nearest column on each side of the stroke whose rails must stay.
pub fn anchors(stroke: Stroke) -> (Int, Int) {
  (stroke.leftmost() - easing_columns - 1, stroke.rightmost() + easing_columns + 1)
}

// The nearest height that a tram could reach from the rails at both anchors.
fn Sides.given_way(self, height: Height, column: Int, before: Int, after: Int) -> Height {
  within_climb(within_climb(height, column, @left, before), column, @right, after)
}

fn within_climb(height: Height, column: Int, track: Track, anchor: Int) -> Height {
  if not track.crosses(anchor) { return height }

  climb = steepest * (column - anchor).abs()
  height.clamp(track.rail(anchor) - climb, track.rail(anchor) + climb)
}

// The rails that the stroke asks for between the anchors. It gives way before it's smoothed, so
// that this leaves no sharp ridge, and the result may have to give way a little more.
fn Sides.wished(self, stroke: Stroke, valley: Valley) -> Track {
  claim is_climbable(result.rails)
  claim stroke.leftmost() - 10 <= result.from <= stroke.leftmost()
  claim stroke.rightmost() < result.to() <= stroke.rightmost() + 11
  claim stroke.leftmost() < @from() or result.from == max(@from(), stroke.leftmost() - 10)
  claim stroke.rightmost() >= @to() or result.to() == min(@to(), stroke.rightmost() + 11)

  (first, last, profile) = (stroke.leftmost(), stroke.rightmost(), stroke.profile())
  (before, after) = anchors(stroke)
  drawn = List.filled_by(profile.size, at => @given_way(profile[at], first + at, before, after))
  var leftward = @run_out(first, drawn[0], -1, valley)
  var rightward = @run_out(last, drawn[drawn.size - 1], 1, valley)
  from = first - leftward.size

  // Nothing overshoots both the stroke and the old rails, so a tram stays in the picture.
  given = drawn + @left.rails + @right.rails
  (lowest, highest) = (given.min() else drawn[0], given.max() else drawn[0])

  // A line that ends short of an anchor has nothing to ease into, so it keeps its old slope. Where
  // that would overshoot, it levels off before it's smoothed, which leaves no corner.
  (eases_left, eases_right) = (@left.crosses(before), @right.crosses(after))
  if not eases_left {
    leftward = leftward.map(height => height.clamp(lowest, highest))
  }

  if not eases_right {
    rightward = rightward.map(height => height.clamp(lowest, highest))
  }

  var rails = laid(leftward.reversed() + drawn + rightward)
  for at in 0..rails.size {
    column = from + at
    var height = Int(rails[at])
    if eases_left and column < first { height = faded(height, @left, column, first - column) }
    if eases_right and column > last { height = faded(height, @right, column, column - last) }
    rails[at] = height.clamp(lowest, highest)
  }

  Track { from, rails: eased_outward(rails, leftward.size) }
}

// The heights that the stroke is smoothed with beyond one of its ends, going in the given
// direction. Past the end of the line, it's carried on as a new track is. Otherwise it runs on
// parallel to the old rails, which rounds the corner between the two without pulling the stroke
// toward them.
fn Sides.run_out(self, end: Int, height: Height, direction: Int, valley: Valley) -> List<Height> {
  track = if direction < 0 { @left } else { @right }
  beyond = if direction < 0 { end - @from() } else { @to() - 1 - end }
  if beyond < 0 {
    return List.filled(shortfall(valley, end, height, direction), height)
  }

  lift = height - projected(track, end)
  List.filled_by(min(beyond, easing_columns), step => {
    nearest_height(projected(track, end + direction * (step + 1)) + lift)
  })
}

// Brings a height toward the old rails in an S curve, as its distance from the stroke grows.
fn faded(height: Int, track: Track, column: Int, distance: Int) -> Int {
  whole = easing_columns + 1
  share = distance * distance * (3 * whole - 2 * distance)
  height + (projected(track, column) - height) * share / (whole * whole * whole)
}

// The height of the old rails. Past an end they keep their slope, so a gap is filled with no dip.
fn projected(track: Track, column: Int) -> Int {
  end = column.clamp(track.from, track.to() - 1)
  run = shortest_track - 1
  rise = track.rail(end) - track.rail(end - (column - end).sign() * run)
  track.rail(end) + rise * (column - end).abs() / run
}

// Limits the slope from `start` outward, so that a steep easing gives way and the stroke doesn't.
fn eased_outward(heights: [Height], start: Size) -> List<Height> {
  eased(eased(heights[..start + 1].reversed()).reversed() + heights[start + 1..])
}
