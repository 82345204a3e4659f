// Gathers marks into one SVG path for each ink, so that thousands of stones take only a few
// elements. Points are in meters, and y goes up. Paths are in centimeters, and y goes down.
import math { tau }
import ../rules/grid { columns, meter, sky_height }
import ./ink { Ink }

pub const plate_width = F64(columns)
pub const plate_height = meters(sky_height)
pub const view_box = "0 0 {columns * meter} {sky_height}"

pub type Point = (F64, F64)

pub data Layer { ink: Ink, path: Text }

pub type Pen { paths: List<Text> }

pub fn Pen.new() -> Pen { Pen { paths: List.filled(Ink.all.size, "") } }

pub fn Pen.layers(self) -> List<Layer> {
  Ink.all
    .map(ink => Layer { ink, path: @paths[Int(ink)] })
    .filter(layer => not layer.path.is_empty())
}

pub fn Pen.line(edit self, ink: Ink, points: [Point]) {
  edit path = @paths[Int(ink)]
  for i, point in points {
    path.add(if i == 0 { "M" } else { "L" })
    path.add(coordinates(point))
  }
}

pub fn Pen.shape(edit self, ink: Ink, corners: [Point]) {
  @line(ink, corners)
  @paths[Int(ink)].add("Z")
}

pub fn Pen.box(edit self, ink: Ink, left: F64, bottom: F64, right: F64, top: F64) {
  @shape(ink, [(left, bottom), (left, top), (right, top), (right, bottom)])
}

pub fn Pen.oval(edit self, ink: Ink, center: Point, across: F64, up: F64) {
  @shape(ink, curve(40, t => around(center, across, up, t * tau)))
}

pub fn coordinates(point: Point) -> Text { svg_point(centimeters(point.0), centimeters(point.1)) }

// These two take centimeters from the plate's bottom left.
pub fn svg_point(along: Int, up: Int) -> Text { "{along} {svg_y(up)}" }

pub fn svg_y(up: Int) -> Int { sky_height - up }

pub fn meters(length: Int) -> F64 { F64(length) / F64(meter) }

pub fn centimeters(length: F64) -> Int {
  (length * F64(meter)).round().to_int_clamped(-99_999, 99_999)
}

pub fn mix(from: F64, to: F64, share: F64) -> F64 { from + (to - from) * share }

// The points of a curve as its parameter goes from 0 to 1.
pub fn curve(steps: Size, at: fn(F64) -> Point) -> List<Point> {
  List.filled_by(steps + 1, step => at(F64(step) / F64(steps)))
}

// A point on an ellipse.
pub fn around(center: Point, across: F64, up: F64, angle: F64) -> Point {
  (center.0 + across * angle.cos(), center.1 + up * angle.sin())
}

test "marks are grouped by ink, in the order of printing" {
  var pen = Pen()
  pen.line(:ripple, [(0.0, 0.0), (1.5, 135.0)])
  pen.box(:water, 1.0, 133.0, 2.0, 134.0)
  expect pen.layers() == [
    Layer { ink: :water, path: "M100 200L100 100L200 100L200 200Z" },
    Layer { ink: :ripple, path: "M0 13500L150 0" },
  ]
}
