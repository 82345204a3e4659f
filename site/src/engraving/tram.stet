// A small steam tram, and the mist that it climbs out of.
import math { pi }
import ../rules/grid { sky_height }
import ../rules/journey { climbs_rightward, tram_length, tram_position }
import ../rules/line { Line }
import ../rules/runs { runs }
import ../rules/track { Track }
import ./clouds { cloud }
import ./deck { rail_at }
import ./noise { whole }
import ./pen { Layer, Pen, centimeters, curve, mix, svg_y }

const half_length = tram_length / 2.0
const axle = 2.2
const chimney_top = 4.6

// The middle of its wheelbase is at the plate's bottom left corner, until `placement` moves it.
pub fn car() -> List<Layer> {
  var body = Pen(), fittings = Pen()
  for x in [-axle, axle] { body.oval(:flank, (x, 0.5), 0.5, 0.5) }
  body.box(:crimson, 0.3 - half_length, 0.7, half_length - 0.3, 1.9)
  body.box(:cream, -3.4, 1.9, 3.4, 3.5)
  body.box(:rivet, -3.2, 1.25, 3.2, 1.37)
  for window in 0..5 {
    x = 1.3 * F64(window - 2)
    body.box(:lamp, x - 0.48, 2.1, x + 0.48, 3.25)
    if window != 1 { passenger(edit fittings, x) }
  }

  for side in [-1.0, 1.0] {
    end = side * (half_length - 0.4)
    body.line(:outline, [(end, 1.9), (end, 3.5)])
    body.oval(:lamp, (end + side * 0.15, 1.45), 0.25, 0.3)
  }

  fittings.shape(
    :soot,
    curve(12, t => (mix(-half_length, half_length, t), 3.5 + 0.45 * (pi * t).sin().abs().sqrt())),
  )
  fittings.shape(:soot, [(-0.2, 3.8), (-0.33, chimney_top), (0.33, chimney_top), (0.2, 3.8)])
  body.layers() + fittings.layers()
}

fn passenger(edit pen: Pen, x: F64) {
  pen.oval(:soot, (x, 2.65), 0.17, 0.2)
  pen.box(:soot, x - 0.28, 2.8, x + 0.28, 2.87)
  pen.box(:soot, x - 0.15, 2.87, x + 0.15, 3.08)
  pen.shape(:soot, [(x - 0.34, 2.1), (x - 0.22, 2.45), (x + 0.22, 2.45), (x + 0.34, 2.1)])
}

// Where a tram is in the picture's own units, and how far it's turned clockwise.
pub data Placement { x: Int, y: Int, degrees: F64 }

pub fn placement(track: Track, seconds: F64) -> Placement {
  x = tram_position(track, seconds)
  (back, front) = (rail_at(track, x - axle), rail_at(track, x + axle))
  Placement {
    x: centimeters(x),
    y: svg_y(centimeters((back + front) / 2.0)),
    degrees: (back - front).atan2(2.0 * axle).to_degrees(),
  }
}

pub fn Placement.transform(self) -> Text {
  "translate({@x} {@y}) rotate({@degrees.to_fixed(1)}) translate(0 -{sky_height})"
}

// A puff of steam, in the picture's own units.
pub data Puff { x: Int, y: Int, radius: Int, opacity: F64 }

// Each puff trails back toward where it left the chimney. The driver makes none in a tunnel.
pub fn steam(line: Line, seconds: F64) -> List<Puff> {
  tram_at = placement(line.track, seconds)
  var puffs = List<Puff>()
  for number in reverse 0..8 {
    age = (F64(number) + (seconds * 4.0).floor_mod(1.0)) / 8.0
    x = tram_position(line.track, max(0.0, seconds - 0.8 * age))
    if line.is_underground(whole(x)) { continue }
    puffs.push(Puff {
      x: centimeters(x + chimney_top * tram_at.degrees.to_radians().sin()),
      y: svg_y(centimeters(rail_at(line.track, x) + chimney_top + 3.6 * age.sqrt())),
      radius: centimeters(0.3 + 1.3 * age),
      opacity: 1.0 - age * age,
    })
  }

  puffs
}

// Mist lies where a line first comes into the open. If that's out of a tunnel, it lies just clear
// of the mouth, or else midway to the next one. A line that's all tunnel has none.
pub fn mist(line: Line) -> List<Layer> {
  track = line.track
  is_open = List.filled_by(track.rails.size, at => not line.is_underground(track.from + at))
  open = runs(is_open, start: track.from).filter(run => run.kind)
  first = open.first() else return []
  last = open[open.size - 1]
  reach = min(21.0, 7.0 + F64(last.to - first.from) / 10.0)

  (run, start, inward) = if climbs_rightward(track) {
    (first, first.from, 1.0)
  } else {
    (last, last.to, -1.0)
  }

  is_at_mouth = track.from < start < track.to()
  x = F64(start) + inward * min(if is_at_mouth { reach } else { 5.0 }, F64(run.to - run.from) / 2.0)
  cloud((x, rail_at(track, x) - 2.5), reach, 5.0 + reach / 3.0, 5)
}
