const whole = Frame { left: 0, right: 23999, bottom: 0, top: 13500 }

// The stroke of a pointer that goes through these points, in centimeters.
fn traced(frame: Frame, brush: Brush, points: [(Int, Int)]) -> Stroke {
  path = points.map(((x, y)) => Position { x, y })
  var stroke = Stroke(frame.spot(brush, path[0]))
  for at in 1..path.size { frame.trace(edit stroke, brush, path[at - 1], path[at]) }
  stroke
}

fn ends(stroke: Stroke) -> List<((Int, Int), (Int, Int))> {
  stroke.pieces().map(piece => {
    (first, last) = (piece[0], piece[piece.size - 1])
    ((Int(first.column), Int(first.height)), (Int(last.column), Int(last.height)))
  })
}

test "a stroke runs to where it crossed a side, and goes on from where it comes back" {
  stroke = traced(whole, :track, [(4000, 6000), (-4000, 2000), (-1000, 9000), (3000, 5000)])
  expect ends(stroke) == [((40, 6000), (0, 4000)), ((0, 8000), (30, 5000))]
}

test "one move can cross the whole frame, or only a corner of it" {
  frame = Frame { left: 6000, right: 17999, bottom: 3375, top: 10125 }
  across = traced(frame, :eraser, [(7000, 5000), (5000, 5000), (19000, 5000)])
  expect ends(across) == [((70, 5000), (179, 5000))]
  corner = traced(frame, :eraser, [(7000, 5000), (5000, 5000), (5000, 8125), (8000, 11125)])
  expect ends(corner) == [((70, 5000), (60, 5000)), ((60, 9125), (70, 10125))]
}

test "a fast stroke keeps its slope up to 128 m, and is level from there" {
  profile = traced(whole, :ground, [(10000, 10000), (14000, 18000)]).profile()
  expect profile == List.filled_by(41, at => min(10000 + 200 * at, 12800))
}

// A column that was missed would have its ground or its rails at the very bottom.
test "a brush that draws misses no column, wherever the pointer goes" (
  frame: Frame,
  moves: List<(i16, i16)>,
) {
  points = [(Int(frame.left), Int(frame.top))] + moves.map(((x, y)) => (Int(x), Int(y)))
  expect traced(frame, :track, points).profile().all(height => 200 <= height <= 12800)
}
