// Embankments, and tunnels, which are shown cut open so that the tram can be seen inside.
import ../rules/course { ground_at }
import ../rules/line { Stretch }
import ../rules/track { Track }
import ../rules/valley { Valley }
import ./deck { along, band, coping, deck_depth, rail_at, railing }
import ./landscape { lowest_ground }
import ./pen { Pen }

const bore_height = 4.7

pub fn embankment(edit pen: Pen, valley: Valley, track: Track, stretch: Stretch) {
  (from, to) = (F64(stretch.from), F64(stretch.to))
  foot = lowest_ground(valley, stretch.from, stretch.to)
  pen.shape(:bank, along(track, from, to, 0.0) + [(to, foot), (from, foot)])

  // Long and short hachures take turns, as on a survey map.
  for i, (x, y) in along(track, from, to, -deck_depth, step: 0.4) {
    length = max(0.0, y - ground_at(valley, x))
    pen.line(:fine_line, [(x, y), (x, y - length * if i % 2 == 0 { 1.0 } else { 0.45 })])
  }

  coping(edit pen, track, from, to)
  railing(edit pen, track, from, to)
}

pub fn tunnel(edit pen: Pen, track: Track, stretch: Stretch) {
  (from, to) = (F64(stretch.from), F64(stretch.to))
  pen.shape(:bore, band(track, from, to, 0.0, bore_height))
  for i, (x, y) in along(track, from, to, 0.0, step: 1.4) {
    pen.line(:fine_line, [(x, y), (x, y + bore_height)])
    if i % 6 == 4 { pen.oval(:lamp, (x - 0.7, y + 3.3), 0.3, 0.4) }
  }

  coping(edit pen, track, from, to)
  coping(edit pen, track, from, to, lift: bore_height + deck_depth)
}

// A little tower with battlements, at the mouth of a tunnel.
pub fn portal(edit pen: Pen, track: Track, x: F64) {
  base = rail_at(track, x) - deck_depth
  for course in 0..6 {
    (y, joint) = (base + 0.9 * F64(course), x + if course % 2 == 0 { 0.4 } else { -0.4 })
    pen.box(:dressed, x - 1.1, y, joint, y + 0.9)
    pen.box(:dressed, joint, y, x + 1.1, y + 0.9)
  }

  pen.box(:dressed, x - 1.5, base + 5.4, x + 1.5, base + 6.1)
  for offset in [-1.5, -0.35, 0.8] {
    pen.box(:dressed, x + offset, base + 6.1, x + offset + 0.7, base + 6.7)
  }
}
