// Embankments, and tunnels, which are shown cut open so that the tram can be seen inside.
import ../rules/course { ground_at }
import ../rules/line { Stretch }
import ../rules/track { Track }
import ../rules/tunnel { Mouth, linings }
import ../rules/valley { Valley }
import ./deck { along, band, coping, deck_depth, rail_at, railing }
import ./ironwork { rivet }
import ./landscape { lowest_ground }
import ./pen { Pen, mix }

pub const bore_height = 4.7

// How far the top of a tunnel's lining is above its rails.
pub const roof_height = bore_height + deck_depth

pub fn embankment(edit pen: Pen, valley: Valley, track: Track, stretch: Stretch) {
  (from, to) = (F64(stretch.from), F64(stretch.to))
  foot = lowest_ground(valley, stretch.from, stretch.to)
  pen.shape(:bank, along(track, from, to, 0.0) + [(to, foot), (from, foot)])

  // Long and short hachures take turns, as on a survey map.
  for i, (x, y) in along(track, from, to, -deck_depth, step: 0.4) {
    length = max(0.0, y - ground_at(valley, x))
    pen.line(:fine_line, [(x, y), (x, y - length * if i % 2 == 0 { 1.0 } else { 0.45 })])
  }

  coping(edit pen, track, from, to)
  railing(edit pen, track, from, to)
}

pub fn tunnel(edit pen: Pen, valley: Valley, track: Track, stretch: Stretch) {
  pen.shape(:bore, band(track, F64(stretch.from), F64(stretch.to), 0.0, bore_height))
  for run in linings(valley, stretch) {
    match run.kind {
      :stone => stone_lining(edit pen, track, F64(run.from), F64(run.to))
      :rock => coping(edit pen, track, F64(run.from), F64(run.to))
      :iron => tube(edit pen, track, F64(run.from), F64(run.to))
    }
  }
}

fn stone_lining(edit pen: Pen, track: Track, from: F64, to: F64) {
  for i, (x, y) in along(track, from, to, 0.0, step: 1.4) {
    pen.line(:fine_line, [(x, y), (x, y + bore_height)])
    if i % 6 == 4 { pen.oval(:lamp, (x - 0.7, y + 3.3), 0.3, 0.4) }
  }

  coping(edit pen, track, from, to)
  coping(edit pen, track, from, to, lift: roof_height)
}

// Riveted plates for a floor and a roof, with the ribs of the far side between them.
fn tube(edit pen: Pen, track: Track, from: F64, to: F64) {
  for i, (x, y) in along(track, from + 0.25, to - 0.25, 0.0, step: 2.0) {
    pen.box(:tube, x - 0.25, y - 0.15, x + 0.25, y + bore_height + 0.15)
    for row in 0..5 { rivet(edit pen, (x, y + 0.55 + 0.9 * F64(row))) }
    if i % 4 == 2 { pen.oval(:lamp, (x - 1.0, y + 3.3), 0.3, 0.4) }
  }

  for top in [0.0, roof_height] {
    pen.shape(:tube, band(track, from, to, top - deck_depth, top))
    for point in along(track, from + 0.25, to - 0.25, top - deck_depth / 2.0, step: 0.7) {
      rivet(edit pen, point)
    }
  }
}

pub fn mouth(edit pen: Pen, track: Track, opening: Mouth) {
  x = F64(opening.column) + 0.5
  match opening.facing {
    :portal => portal(edit pen, track, x)
    :collar => collar(edit pen, track, x)
  }
}

// A broad ring round the end of a tube, seen from the side, with a flange along each edge.
fn collar(edit pen: Pen, track: Track, x: F64) {
  (bottom, top) = (rail_at(track, x) - deck_depth - 0.4, rail_at(track, x) + roof_height + 0.4)
  pen.box(:tube, x - 0.65, bottom, x + 0.65, top)
  for side in [-1.0, 1.0] {
    flange = x + 0.8 * side
    pen.box(:tube, flange - 0.15, bottom - 0.25, flange + 0.15, top + 0.25)
    for row in 0..10 {
      rivet(edit pen, (x + 0.3 * side, mix(bottom, top, (F64(row) + 0.5) / 10.0)))
    }
  }
}

// A little tower with battlements.
fn portal(edit pen: Pen, track: Track, x: F64) {
  base = rail_at(track, x) - deck_depth
  for course in 0..6 {
    (y, joint) = (base + 0.9 * F64(course), x + if course % 2 == 0 { 0.4 } else { -0.4 })
    pen.box(:dressed, x - 1.1, y, joint, y + 0.9)
    pen.box(:dressed, joint, y, x + 1.1, y + 0.9)
  }

  pen.box(:dressed, x - 1.5, base + 5.4, x + 1.5, base + 6.1)
  for offset in [-1.5, -0.35, 0.8] {
    pen.box(:dressed, x + offset, base + 6.1, x + offset + 0.7, base + 6.7)
  }
}
