// What Alter makes of a line, or of two that it joins.
import ./grading { eased, is_climbable, laid, shortfall, steepest }
import ./grid { Height, Side, nearest_height }
import ./stroke { Stroke }
import ./track { Track, shortest_track }
import ./valley { Valley }

// New rails are eased into the old over this many columns on each side. Any others must stay.
const easing_columns = 10

// The old rails on each side of a stroke. They're the same line, unless the stroke joins two.
pub data Sides { left: Track, right: Track }

// The two ends of the old rails. Behind the stroke, a joined line may run on past the taken one.
fn Sides.from(self) -> Int { min(@left.from, @right.from) }

fn Sides.to(self) -> Int { max(@left.to(), @right.to()) }

// Whether a tram could climb between the rails that must stay.
pub fn Sides.can_be_linked(self, stroke: Stroke) -> Bool {
  (before, after) = anchors(stroke)
  not (@left.crosses(before) and @right.crosses(after))
    or (@left.rail(before) - @right.rail(after)).abs() <= steepest * (after - before)
}

// The one line that's made of both sides and the stroke.
pub fn Sides.linked(self, stroke: Stroke, valley: Valley) -> Track {
  proved require is_climbable(@left.rails) and is_climbable(@right.rails) and @can_be_linked(stroke)
  proved require stroke.leftmost() - 10 < @left.to() and @right.from <= stroke.rightmost() + 10
  proved require @from() == @left.from or @from() >= stroke.leftmost() - 10
  proved require @to() == @right.to() or @to() <= stroke.rightmost() + 11
  claim is_climbable(result.rails) and @are_linked_by(result, stroke)

  (before, after) = anchors(stroke)
  wish = @wished(stroke, valley)
  (from, to) = (min(@from(), wish.from), max(@to(), wish.to()))
  rails = List.filled_by(to - from, at => {
    column = from + at
    if column <= before {
      @left.rail(column)
    } else if column >= after {
      @right.rail(column)
    } else {
      @given_way(wish.rail(column), column, before, after)
    }
  })

  Track { from, rails }
}

// The line has the old rails wherever they're over 10 m from the stroke. It ends where the
// outermost of them did, unless the stroke went past that, and then at most 10 m beyond the stroke.
pub spec fn Sides.are_linked_by(self, line: Track, stroke: Stroke) -> Bool {
  (first, last) = (stroke.leftmost(), stroke.rightmost())
  (from, to) = (min(@left.from, @right.from), max(@left.to(), @right.to()))
  line.has_rails_of(@left, @left.from, first - 10)
    and line.has_rails_of(@right, last + 11, @right.to())
    and (if first < from { first - 10 <= line.from <= first } else { line.from == from })
    and (if last >= to { last < line.to() <= last + 11 } else { line.to() == to })
}

// The nearest column on each side of the stroke whose rails must stay.
pub fn anchors(stroke: Stroke) -> (Int, Int) {
  (stroke.leftmost() - easing_columns - 1, stroke.rightmost() + easing_columns + 1)
}

// The nearest height that a tram could reach from the rails at both anchors.
fn Sides.given_way(self, height: Height, column: Int, before: Int, after: Int) -> Height {
  within_climb(within_climb(height, column, @left, before), column, @right, after)
}

fn within_climb(height: Height, column: Int, track: Track, anchor: Int) -> Height {
  if not track.crosses(anchor) { return height }

  climb = steepest * (column - anchor).abs()
  height.clamp(track.rail(anchor) - climb, track.rail(anchor) + climb)
}

// The rails that the stroke asks for between the anchors. It gives way before it's smoothed, so
// that this leaves no sharp ridge, and the result may have to give way a little more.
fn Sides.wished(self, stroke: Stroke, valley: Valley) -> Track {
  claim is_climbable(result.rails)
  claim stroke.leftmost() - 10 <= result.from <= stroke.leftmost()
  claim stroke.rightmost() < result.to() <= stroke.rightmost() + 11
  claim stroke.leftmost() < @from() or result.from == max(@from(), stroke.leftmost() - 10)
  claim stroke.rightmost() >= @to() or result.to() == min(@to(), stroke.rightmost() + 11)

  drawn = @followed(stroke)
  bounds = @bounds(drawn)
  (left, right) = @ends(stroke)
  leftward = left.leveled(left.run_out(drawn[0], valley), bounds)
  rightward = right.leveled(right.run_out(drawn[drawn.size - 1], valley), bounds)
  smooth = laid(leftward.reversed() + drawn + rightward)

  from = left.column - leftward.size
  rails = List.filled_by(smooth.size, at => {
    end = if at < leftward.size { left } else { right }
    bounds.hold(end.faded(smooth[at], from + at))
  })

  Track { from, rails: eased_outward(rails, leftward.size) }
}

// The stroke's heights, wherever a tram could reach them from the rails that must stay.
fn Sides.followed(self, stroke: Stroke) -> List<Height> {
  (first, profile) = (stroke.leftmost(), stroke.profile())
  (before, after) = anchors(stroke)
  List.filled_by(profile.size, at => @given_way(profile[at], first + at, before, after))
}

// Nothing overshoots both the stroke and the old rails, so a tram stays in the picture.
data Bounds { lowest: Height, highest: Height }

fn Sides.bounds(self, drawn: [Height]) -> Bounds {
  given = drawn + @left.rails + @right.rails
  Bounds { lowest: given.min() else drawn[0], highest: given.max() else drawn[0] }
}

fn Bounds.hold(self, height: Int) -> Height { height.clamp(@lowest, @highest) }

// One end of a stroke, and the old rails on that side of it.
data End {
  side: Side,
  column: Int,
  track: Track,
  anchor: Int,
  beyond: Int,  // How far the old rails run on. It's negative if the stroke went past their end.
}

fn Sides.ends(self, stroke: Stroke) -> (End, End) {
  (first, last) = (stroke.leftmost(), stroke.rightmost())
  (before, after) = anchors(stroke)
  (
    End { side: :left, column: first, track: @left, anchor: before, beyond: first - @from() },
    End { side: :right, column: last, track: @right, anchor: after, beyond: @to() - 1 - last },
  )
}

// A line that ends short of its anchor has nothing to ease into, so it keeps its old slope.
fn End.eases(self) -> Bool { @track.crosses(@anchor) }

// The heights that the stroke is smoothed with beyond this end, going outward. Past the end of the
// line, it's carried on as a new track is. Otherwise it runs on parallel to the old rails, which
// rounds the corner between the two without pulling the stroke toward them.
fn End.run_out(self, height: Height, valley: Valley) -> List<Height> {
  if @beyond < 0 {
    return List.filled(shortfall(valley, @column, height, @side.step), height)
  }

  lift = height - projected(@track, @column)
  List.filled_by(min(@beyond, easing_columns), at => {
    nearest_height(projected(@track, @column + @side.step * (at + 1)) + lift)
  })
}

// Where a line's old slope would overshoot, it levels off before it's smoothed, which leaves no
// corner.
fn End.leveled(self, take run_out: List<Height>, bounds: Bounds) -> List<Height> {
  if @eases() { run_out } else { run_out.map(height => bounds.hold(height)) }
}

// Brings a height toward the old rails in an S curve, as its distance beyond this end grows.
fn End.faded(self, height: Int, column: Int) -> Int {
  distance = (column - @column) * @side.step
  if distance <= 0 or not @eases() { return height }

  whole = easing_columns + 1
  share = distance * distance * (3 * whole - 2 * distance)
  height + (projected(@track, column) - height) * share / (whole * whole * whole)
}

// The height of the old rails. Past an end they keep their slope, so a gap is filled with no dip.
fn projected(track: Track, column: Int) -> Int {
  end = column.clamp(track.from, track.to() - 1)
  run = shortest_track - 1
  rise = track.rail(end) - track.rail(end - (column - end).sign() * run)
  track.rail(end) + rise * (column - end).abs() / run
}

// Limits the slope from `start` outward, so that a steep easing gives way and the stroke doesn't.
fn eased_outward(heights: [Height], start: Size) -> List<Height> {
  eased(eased(heights[..start + 1].reversed()).reversed() + heights[start + 1..])
}
