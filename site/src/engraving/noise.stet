// The unevenness of a hand. It depends only on the place, so a stone or a tree looks the same each
// time that the plate is engraved again.

// A number from 0 up to 1.
pub fn chance(a: Int, b: Int) -> F64 {
  scrambled = (F64(a) * 12.9898 + F64(b) * 78.233 + 0.5).sin() * 43758.5453
  scrambled - scrambled.floor()
}

// A number from 0 up to 1 that changes smoothly, about once in each unit.
pub fn swell(x: F64, y: F64) -> F64 {
  (column, row) = (whole(x), whole(y))
  (across, up) = (ease(x - x.floor()), ease(y - y.floor()))
  low = chance(column, row) * (1.0 - across) + chance(column + 1, row) * across
  high = chance(column, row + 1) * (1.0 - across) + chance(column + 1, row + 1) * across
  low * (1.0 - up) + high * up
}

// Like `swell`, with sharp crests.
pub fn ridges(x: F64, y: F64) -> F64 { 1.0 - (2.0 * swell(x, y) - 1.0).abs() }

pub fn whole(x: F64) -> Int { x.floor().to_int_clamped(-99_999, 99_999) }

fn ease(t: F64) -> F64 { t * t * (3.0 - 2.0 * t) }
