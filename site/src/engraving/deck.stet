// The coping that the rails lie on, and the railing along it.
import ../rules/track { Track }
import ./noise { whole }
import ./pen { Pen, Point, curve, meters, mix }

pub const deck_depth = 0.7

// The height of the rails between the middles of two columns.
pub fn rail_at(track: Track, x: F64) -> F64 {
  column = whole(x - 0.5)
  mix(meters(track.rail(column)), meters(track.rail(column + 1)), x - 0.5 - F64(column))
}

// A line that follows the rails, `lift` above them.
pub fn along(track: Track, from: F64, to: F64, lift: F64, step: F64 = 1.0) -> List<Point> {
  curve(max(1, whole((to - from) / step)), t => {
    x = mix(from, to, t)
    (x, rail_at(track, x) + lift)
  })
}

// The outline of a strip that follows the rails.
pub fn band(track: Track, from: F64, to: F64, low: F64, high: F64) -> List<Point> {
  along(track, from, to, high) + along(track, from, to, low).reversed()
}

// One course of dressed stones, whose top is `lift` above the rails.
pub fn coping(edit pen: Pen, track: Track, from: F64, to: F64, lift: F64 = 0.0) {
  joints = along(track, from, to, lift, step: 1.4)
  for i in 1..joints.size {
    (left, right) = (joints[i - 1], joints[i])
    pen.shape(:dressed, [
      left,
      right,
      (right.0, right.1 - deck_depth),
      (left.0, left.1 - deck_depth),
    ])
  }
}

pub fn railing(edit pen: Pen, track: Track, from: F64, to: F64) {
  pen.line(:outline, along(track, from, to, 0.9))
  for (x, y) in along(track, from, to, 0.0, step: 0.7) {
    pen.line(:fine_line, [(x, y), (x, y + 0.9)])
  }
}
