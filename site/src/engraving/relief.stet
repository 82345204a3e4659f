// Shades a hill as an engraver would, with lines that follow its form and swell in the shadows. The
// light comes from the left.
import ./ink { Ink }
import ./noise { ridges, swell, whole }
import ./pen { Pen, Point, mix, plate_width }

// The skyline's points are evenly spaced, from left to right.
pub fn hills(edit pen: Pen, skyline: [Point], wash: Ink, shade: Ink, spacing: F64) {
  pen.shape(wash, skyline + [(plate_width + 2.0, -2.0), (-2.0, -2.0)])

  var contour: List<Point> = skyline, depth = 0.0
  while contour.any(point => point.1 > 0.0) {
    depth += spacing
    for edit point in contour {
      // Each line stays under the last, however deep the gullies are.
      point.1 -= 0.55 * spacing
      if point.1 > -4.0 {
        point.1 = min(point.1, contour_height(skyline, point.0, depth))
      }
    }

    swelling_line(edit pen, shade, contour, spacing)
  }
}

// A contour is the skyline moved down, and swayed so that ridges don't fall in a straight line.
fn contour_height(skyline: [Point], x: F64, depth: F64) -> F64 {
  sway = min(depth, 22.0) * (swell(x / 50.0, depth / 13.0) - 0.5)
  place = ((x + sway) / plate_width).clamp(0.0, 0.999) * F64(skyline.size - 1)
  y = mix(skyline[whole(place)].1, skyline[whole(place) + 1].1, place - place.floor()) - depth
  y + spurs(x, y, depth)
}

// The rise and fall of spurs and gullies, which grow out of the skyline.
fn spurs(x: F64, y: F64, depth: F64) -> F64 {
  broad = ridges((x + 0.35 * y) / 24.0, y / 46.0) - 0.7
  fine = ridges((x - 0.4 * y) / 9.0, y / 15.0 + 9.0) - 0.7
  min(1.0, depth / 10.0) * (7.0 * broad + 1.5 * fine)
}

pub fn swelling_line(edit pen: Pen, ink: Ink, contour: [Point], spacing: F64) {
  var upper = List<Point>(), lower = List<Point>()
  for i, (x, y) in contour {
    (before, after) = (contour[max(0, i - 1)], contour[min(contour.size - 1, i + 1)])
    if max(y, max(before.1, after.1)) < 0.0 { continue }

    fall = (before.1 - after.1) / (after.0 - before.0)
    darkness = (0.27 + 0.2 * fall / (1.0 + 0.35 * fall.abs())).clamp(0.12, 0.7)
    upper.push((x, y))
    lower.push((x, y - spacing * darkness))
  }

  if not upper.is_empty() { pen.shape(ink, upper + lower.reversed()) }
}
