// Girders, and the balloons that hold one up where nothing else can.
import math { pi }
import ../rules/bridge { Bay }
import ../rules/track { Track }
import ./deck { along, band, deck_depth, rail_at }
import ./pen { Pen, Point, curve, mix }

const longest_plate_girder = 12
const longest_lattice = 36
const truss_height = 5.0
const highest_bow = 9.0

// A short girder is a riveted plate. A longer one adds a lattice, and the longest curve into a bow.
// `place` says which of the network's tracks it carries.
pub fn girder(edit pen: Pen, network: [Track], place: Int, bay: Bay) {
  track = network[place]
  (from, to) = (F64(bay.from), F64(bay.to))
  pen.shape(:girder, band(track, from, to, -deck_depth, 0.35))
  for (x, y) in along(track, from + 0.4, to - 0.4, -0.2, step: 0.8) {
    pen.box(:rivet, x - 0.1, y - 0.1, x + 0.1, y + 0.1)
  }

  if bay.width() <= longest_plate_girder { return }
  has_bow = bay.width() > longest_lattice and not has_line_close_above(network, place, bay)
  bow = if has_bow { min(highest_bow, (to - from) / 10.0) } else { 0.0 }
  truss(edit pen, along(track, from, to, 0.35, step: 3.2 + bow / 4.0), bow)
}

// Of two lines at one height, the later is above.
fn has_line_close_above(network: [Track], place: Int, bay: Bay) -> Bool {
  for other_place, other in network {
    for column in bay.from..bay.to {
      gap = rail_at(other, F64(column)) - rail_at(network[place], F64(column))
      is_above = other.crosses(column) and (gap > 0.0 or (gap == 0.0 and other_place > place))
      if is_above and gap < truss_height + highest_bow + 2.0 { return true }
    }
  }

  false
}

fn truss(edit pen: Pen, feet: [Point], bow: F64) {
  last = feet.size - 1
  heads = List.filled_by(feet.size, i => {
    height = truss_height + bow * (pi * F64(i) / F64(last)).sin() - bow / 6.0
    if i == 0 or i == last { feet[i] } else { (feet[i].0, feet[i].1 + height) }
  })

  pen.line(:chord, heads)
  for i in 1..last {
    pen.line(:strut, [feet[i], heads[i]])
    pen.line(:strut, [feet[i - 1], heads[i], feet[i + 1]])
  }
}

pub fn balloon(edit pen: Pen, track: Track, post: Int) {
  (x, rail) = (F64(post), rail_at(track, F64(post)))
  neck = (x, rail + 8.5)
  for gore in 0..7 {
    (left, right) = (seam(neck, F64(gore) / 7.0), seam(neck, F64(gore + 1) / 7.0))
    pen.shape(if gore % 2 == 0 { :crimson } else { :cream }, left + right.reversed())
  }

  for line in 0..8 { pen.line(:fine_line, seam(neck, 0.62 + 0.04 * F64(line))) }
  for side in [-1.0, -0.35, 0.35, 1.0] {
    pen.line(:fine_line, [(x + side, neck.1), (x, rail + 5.5)])
  }

  pen.line(:tether, [(x, rail + 5.5), (x, rail)])
}

// A line from a balloon's neck to its top. `turn` goes from 0 on the left to 1 on the right.
fn seam(neck: Point, turn: F64) -> List<Point> {
  out = -(pi * turn).cos()
  globe = curve(14, t => {
    angle = mix(-0.75, pi / 2.0, t)
    (neck.0 + 6.0 * out * angle.cos(), neck.1 + 7.8 + 6.0 * angle.sin())
  })

  [(neck.0 + out, neck.1)] + globe
}
