// What covers a tunnel where the ground doesn't. A mound is printed behind all the works and the
// ground, so it hides nothing, and its foot is lost in the hill.
import ../rules/course { ground_at }
import ../rules/grid { columns }
import ../rules/line { Stretch }
import ../rules/runs { runs }
import ../rules/track { Track }
import ../rules/tunnel { is_short }
import ../rules/valley { Valley }
import ./deck { along, rail_at }
import ./earthworks { bore_height, roof_height }
import ./ink { Ink }
import ./landscape { lowest_ground }
import ./noise { chance, ridges, swell, whole }
import ./pen { Pen, Point, mix, plate_height }
import ./relief { swelling_line }

// How many meters a knoll's bore spreads beyond its tunnel, at the rails.
const flare = 2

pub fn cover(edit pen: Pen, valley: Valley, track: Track, tunnel: Stretch) {
  if is_short(tunnel) {
    knoll(edit pen, valley, track, tunnel)
  } else {
    heaps(edit pen, valley, track, tunnel)
  }
}

// About a meter of earth, from wherever the roof is bare to where the hill is as high.
fn heaps(edit pen: Pen, valley: Valley, track: Track, tunnel: Stretch) {
  // A heap stops at a mouth, but slopes down past the end of a track.
  first = if tunnel.from > track.from { tunnel.from } else { 0 }
  last = if tunnel.to < track.to() { tunnel.to } else { columns }
  has_room = List.filled_by(columns, column => first <= column < last and not valley.wet[column])
  for extent in extents(has_room, x => ground_at(valley, x) < heap_top(track, tunnel, x)) {
    if not has_bare_roof(valley, track, extent) { continue }
    crest = extent.crest(x => {
      min(heap_top(track, tunnel, x), rail_at(track, x) + roof_height + extent.shoulder(x))
    })

    mound(edit pen, valley, crest, :heap, :heap_shade)
  }
}

fn heap_top(track: Track, tunnel: Stretch, x: F64) -> F64 {
  depth = mix(0.85, 1.15, swell(x / 4.0, 0.0))
  rail_at(track, x) + roof_height + depth - 0.2 * beyond(tunnel, x).powi(2)
}

fn has_bare_roof(valley: Valley, track: Track, extent: Extent) -> Bool {
  for column in max(extent.from, track.from)..min(extent.to, track.to()) {
    x = F64(column) + 0.5
    if ground_at(valley, x) < rail_at(track, x) + roof_height { return true }
  }

  false
}

// A crag that's some meters wider than its tunnel, and stops at a river.
fn knoll(edit pen: Pen, valley: Valley, track: Track, tunnel: Stretch) {
  is_dry = valley.wet.map(is_wet => not is_wet)
  outcrops = extents(is_dry, x => {
    beyond(tunnel, x) == 0.0 or ground_at(valley, x) < knoll_top(track, tunnel, x)
  })

  for extent in outcrops {
    if extent.to <= tunnel.from or tunnel.to <= extent.from { continue }
    mound(edit pen, valley, extent.crest(x => knoll_top(track, tunnel, x)), :rock, :rock_shade)

    // A bore this short would be a mere crack, so it flares toward the rails at each open end.
    from = max(tunnel.from - flare, max(extent.from, track.from))
    to = min(tunnel.to + flare, min(extent.to, track.to()))
    floor = along(track, F64(from), F64(to), 0.0, step: 0.25)
    roof = floor.map(((x, y)) => {
      (x, y + bore_height * (1.0 - (beyond(tunnel, x) / F64(flare)).powi(2)).sqrt())
    })

    pen.shape(:flared_bore, roof + floor.reversed())
  }
}

fn knoll_top(track: Track, tunnel: Stretch, x: F64) -> F64 {
  summit = min(rail_at(track, x) + 9.2, plate_height - 0.1)
  crag = 1.3 * ridges(x / 3.0, 2.0) + 0.5 * chance(whole(2.0 * x), 1)
  summit - crag - 0.3 * beyond(tunnel, x) - 0.04 * beyond(tunnel, x).powi(3)
}

// How far this is from the nearer end of a tunnel, if it's outside.
fn beyond(tunnel: Stretch, x: F64) -> F64 {
  max(0.0, max(F64(tunnel.from) - x, x - F64(tunnel.to)))
}

// The columns of one mound. At each end it either has to stop, or runs on into the hill.
data Extent { from: Int, to: Int, stops_left: Bool, stops_right: Bool }

// `is_raised` is asked about the middle of each column that has room for a mound.
fn extents(has_room: [Bool], is_raised: fn(F64) -> Bool) -> List<Extent> {
  is_covered = List.filled_by(columns, column => has_room[column] and is_raised(F64(column) + 0.5))
  runs(is_covered).filter(run => run.kind).map(run => Extent {
    from: run.from,
    to: run.to,
    stops_left: has_room.get(run.from - 1) == false,
    stops_right: has_room.get(run.to) == false,
  })
}

// An end that runs on does so to the middle of the next column, which is in the hill.
fn Extent.crest(self, top: fn(F64) -> F64) -> List<Point> {
  left = F64(@from) - if @stops_left { 0.0 } else { 0.5 }
  right = F64(@to) + if @stops_right { 0.0 } else { 0.5 }
  List.filled_by(whole(2.0 * (right - left)) + 1, step => {
    x = left + F64(step) / 2.0
    (x, top(x))
  })
}

// The most earth that can lie here, if it's to be rounded off wherever it stops.
fn Extent.shoulder(self, x: F64) -> F64 {
  left = if @stops_left { x - F64(@from) } else { F64.max_value() }
  right = if @stops_right { F64(@to) - x } else { F64.max_value() }
  0.8 * min(left, right).sqrt()
}

// It's shaded as a hill is, with lines that follow its crest.
fn mound(edit pen: Pen, valley: Valley, crest: [Point], wash: Ink, shade: Ink) {
  (left, right) = (crest[0].0, crest[crest.size - 1].0)
  foot = lowest_ground(valley, whole(left) - 1, whole(right) + 1) - 1.0
  pen.shape(wash, crest + [(right, foot), (left, foot)])

  var contour = crest.map(((x, y)) => (x, y - 0.45))
  while contour.any(((x, y)) => y > ground_at(valley, x)) {
    swelling_line(edit pen, shade, contour, 0.8)
    for edit point in contour { point.1 -= 0.8 }
  }
}
