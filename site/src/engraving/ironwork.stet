// Girders, and the balloons that hold one up where nothing else can.
import math { pi }
import ../rules/bridge { Bay }
import ../rules/grid { highest_stroke }
import ../rules/track { Track }
import ./deck { along, band, deck_depth, rail_at }
import ./ink { Ink }
import ./pen { Pen, Point, curve, meters, mix, plate_height, plate_width }

const longest_plate_girder = 12
const longest_lattice = 36
const truss_height = 5.0
const highest_bow = 9.0

// A balloon at its full size. Its ropes go from the tether to its neck, which is under a globe.
const longest_tether = 5.5
const shortest_tether = 1.0
const rope_height = 3.0
const globe_lift = 7.8
const globe_radius = 6.0

// A short girder is a riveted plate. A longer one adds a lattice, and the longest curve into a bow.
// `place` says which of the network's tracks it carries.
pub fn girder(edit pen: Pen, network: [Track], place: Int, bay: Bay) {
  track = network[place]
  (from, to) = (F64(bay.from), F64(bay.to))
  pen.shape(:girder, band(track, from, to, -deck_depth, 0.35))
  for point in along(track, from + 0.4, to - 0.4, -0.2, step: 0.8) { rivet(edit pen, point) }

  if bay.width() <= longest_plate_girder { return }
  has_bow = bay.width() > longest_lattice and not has_line_close_above(network, place, bay)
  bow = if has_bow { min(highest_bow, (to - from) / 10.0) } else { 0.0 }
  truss(edit pen, along(track, from, to, 0.35, step: 3.2 + bow / 4.0), bow)
}

pub fn rivet(edit pen: Pen, center: Point) {
  (x, y) = center
  pen.box(:rivet, x - 0.1, y - 0.1, x + 0.1, y + 0.1)
}

// Of two lines at one height, the later is above.
fn has_line_close_above(network: [Track], place: Int, bay: Bay) -> Bool {
  for other_place, other in network {
    for column in bay.from..bay.to {
      gap = rail_at(other, F64(column)) - rail_at(network[place], F64(column))
      is_above = other.crosses(column) and (gap > 0.0 or (gap == 0.0 and other_place > place))
      if is_above and gap < truss_height + highest_bow + 2.0 { return true }
    }
  }

  false
}

// Half of a line's width lies outside the shape that it's drawn round.
fn overhang(ink: Ink) -> F64 { meters(ink.width) / 2.0 }

// The bow is lowered if it would reach the top of the plate.
fn truss(edit pen: Pen, feet: [Point], full_bow: F64) {
  last = feet.size - 1
  shares = List.filled_by(feet.size, i => (pi * F64(i) / F64(last)).sin() - 1.0 / 6.0)
  var bow = full_bow
  for i, share in shares {
    room = plate_height - overhang(:chord) - feet[i].1 - truss_height
    if share > 0.0 { bow = min(bow, max(0.0, room) / share) }
  }

  heads = List.filled_by(feet.size, i => {
    height = truss_height + bow * shares[i]
    if i == 0 or i == last { feet[i] } else { (feet[i].0, feet[i].1 + height) }
  })

  pen.line(:chord, heads)
  for i in 1..last {
    pen.line(:strut, [feet[i], heads[i]])
    pen.line(:strut, [feet[i - 1], heads[i], feet[i + 1]])
  }
}

// `foot` is where it's tied to the rails, and `scale` is 1 at its full size.
pub type Balloon { foot: Point, tether: F64, scale: F64 }

// Near the top of the plate its tether is shortened first, and then it shrinks. It shrinks near a
// side too.
pub fn Balloon.new(track: Track, post: Int) -> Balloon {
  (x, rail) = (F64(post), rail_at(track, F64(post)))

  // A save may have rails above any brush's, but ironwork is made to fit the plate only that far.
  above = plate_height - min(rail, meters(highest_stroke)) - overhang(:crimson)
  beside = min(x, plate_width - x) - overhang(:crimson)
  height = rope_height + globe_lift + globe_radius
  scale = min(1.0, min((above - shortest_tether) / height, beside / globe_radius))
  Balloon { foot: (x, rail), tether: min(longest_tether, above - scale * height), scale }
}

pub fn Balloon.is_reduced(self) -> Bool { @tether < longest_tether or @scale < 1.0 }

pub fn Balloon.engrave(self, edit pen: Pen) {
  for gore in 0..7 {
    (left, right) = (@seam(F64(gore) / 7.0), @seam(F64(gore + 1) / 7.0))
    pen.shape(if gore % 2 == 0 { :crimson } else { :cream }, left + right.reversed())
  }

  for line in 0..8 { pen.line(:fine_line, @seam(0.62 + 0.04 * F64(line))) }
  knot = @point(0.0, 0.0)
  for side in [-1.0, -0.35, 0.35, 1.0] { pen.line(:fine_line, [@point(side, rope_height), knot]) }
  pen.line(:tether, [knot, @foot])
}

// This is measured from the top of the tether, as if the balloon were at its full size.
fn Balloon.point(self, across: F64, up: F64) -> Point {
  (@foot.0 + @scale * across, @foot.1 + (@tether + @scale * up))
}

// A line from a balloon's neck to its top. `turn` goes from 0 on the left to 1 on the right.
fn Balloon.seam(self, turn: F64) -> List<Point> {
  out = -(pi * turn).cos()
  globe = curve(14, t => {
    angle = mix(-0.75, pi / 2.0, t)
    @point(globe_radius * out * angle.cos(), rope_height + globe_lift + globe_radius * angle.sin())
  })

  [@point(out, rope_height)] + globe
}
