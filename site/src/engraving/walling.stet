// Fills a shape with courses of stone, each of which is cut and shaded by itself.
import ../rules/track { Track }
import ./deck { deck_depth, rail_at }
import ./ink { Ink }
import ./noise { chance, whole }
import ./pen { Pen, Point, mix }

const course_height = 0.9
const stone_length = 1.7

// `sides` gives the wall's left and right edges at a height. The wall stops at the track's deck.
// Joints are placed by the plate and not by the wall, so that the courses of neighbors line up.
pub fn wall(edit pen: Pen, track: Track, bottom: F64, top: F64, sides: fn(F64) -> (F64, F64)) {
  for course in whole(bottom / course_height)..=whole(top / course_height) {
    low = max(bottom, F64(course) * course_height)
    high = min(top, F64(course + 1) * course_height)
    (under, over) = (sides(low), sides(high))
    first = whole(min(under.0, over.0) / stone_length) - 1
    for number in first..=whole(max(under.1, over.1) / stone_length) {
      (left, right) = (joint(course, number), joint(course, number + 1))
      corners = [
        cut(track, left, low, under), cut(track, left, high, over),
        cut(track, right, high, over), cut(track, right, low, under),
      ]
      if area(corners) > 0.02 { stone(edit pen, corners, chance(number, course + 500)) }
    }
  }
}

fn joint(course: Int, number: Int) -> F64 {
  stone_length * (F64(number) + 0.5 * F64(course.floor_mod(2)) + 0.3 * chance(number, course))
}

fn cut(track: Track, x: F64, y: F64, sides: (F64, F64)) -> Point {
  inside = min(max(x, sides.0), sides.1)
  (inside, min(y, rail_at(track, inside) - deck_depth))
}

fn area(corners: [Point]) -> F64 {
  [a, b, c, d] = corners else panic("a stone has four corners")
  ((c.0 - a.0) * (d.1 - b.1) - (d.0 - b.0) * (c.1 - a.1)).abs() / 2.0
}

fn stone(edit pen: Pen, corners: [Point], weathering: F64) {
  pen.shape(tone(weathering), corners)
  if weathering < 0.55 { return }

  // The darker stones are hatched from their shaded end.
  for stroke in 0..whole(weathering * 10.0) - 3 {
    across = 0.92 - 0.14 * F64(stroke)
    pen.line(:hatch, [within(corners, across - 0.12, 0.1), within(corners, across, 0.8)])
  }
}

fn tone(weathering: F64) -> Ink {
  if weathering < 0.4 { :pale_stone } else if weathering < 0.85 { :stone } else { :dark_stone }
}

fn within(corners: [Point], across: F64, up: F64) -> Point {
  between(between(corners[0], corners[3], across), between(corners[1], corners[2], across), up)
}

fn between(a: Point, b: Point, share: F64) -> Point { (mix(a.0, b.0, share), mix(a.1, b.1, share)) }
