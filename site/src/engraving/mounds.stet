// What covers a tunnel where the ground doesn't. A mound is printed behind all the works and the
// ground, so it hides nothing, and its foot is lost in the hill.
import ../rules/course { ground_at }
import ../rules/grid { columns }
import ../rules/line { Stretch }
import ../rules/runs { Run, runs }
import ../rules/track { Track }
import ../rules/valley { Valley }
import ./deck { rail_at }
import ./earthworks { roof_height }
import ./ink { Ink }
import ./landscape { lowest_ground }
import ./noise { swell, whole }
import ./pen { Pen, Point, curve, mix }
import ./relief { swelling_line }

// About a meter of earth, from wherever the roof is bare to where the hill is as high.
pub fn heaps(edit pen: Pen, valley: Valley, track: Track, tunnel: Stretch) {
  // A heap ends at a mouth, but slopes down past the end of a track.
  first = if tunnel.from > track.from { tunnel.from } else { 0 }
  last = if tunnel.to < track.to() { tunnel.to } else { columns }
  has_room = List.filled_by(columns, column => first <= column < last and not valley.wet[column])
  is_raised = List.filled_by(columns, column => {
    x = F64(column) + 0.5
    has_room[column] and ground_at(valley, x) < heap_top(track, tunnel, x)
  })

  for run in runs(is_raised) {
    if not run.kind or not has_bare_roof(valley, track, run) { continue }

    // Where there's room, it goes on to the middle of the next column, which is in the hill.
    (stops_left, stops_right) = (has_room.get(run.from - 1) == false, has_room.get(run.to) == false)
    left = F64(run.from) - if stops_left { 0.0 } else { 0.5 }
    right = F64(run.to) + if stops_right { 0.0 } else { 0.5 }
    crest = curve(whole(2.0 * (right - left)), t => {
      x = mix(left, right, t)
      to_stop =
        min(if stops_left { x - left } else { 9.0 }, if stops_right { right - x } else { 9.0 })
      (x, min(heap_top(track, tunnel, x), rail_at(track, x) + roof_height + 0.8 * to_stop.sqrt()))
    })

    mound(edit pen, valley, crest, :heap, :heap_shade)
  }
}

fn heap_top(track: Track, tunnel: Stretch, x: F64) -> F64 {
  rail_at(track, x)
    + roof_height
    + mix(0.85, 1.15, swell(x / 4.0, 0.0))
    - 0.2 * beyond(tunnel, x).powi(2)
}

fn has_bare_roof(valley: Valley, track: Track, run: Run<Bool>) -> Bool {
  for column in max(run.from, track.from)..min(run.to, track.to()) {
    x = F64(column) + 0.5
    if ground_at(valley, x) < rail_at(track, x) + roof_height { return true }
  }

  false
}

fn beyond(tunnel: Stretch, x: F64) -> F64 {
  max(0.0, max(F64(tunnel.from) - x, x - F64(tunnel.to)))
}

// It's shaded as a hill is, with lines that follow its crest.
fn mound(edit pen: Pen, valley: Valley, crest: [Point], wash: Ink, shade: Ink) {
  (left, right) = (crest[0].0, crest[crest.size - 1].0)
  foot = lowest_ground(valley, whole(left) - 1, whole(right) + 1) - 1.0
  pen.shape(wash, crest + [(right, foot), (left, foot)])

  var contour = crest.map(((x, y)) => (x, y - 0.45))
  while contour.any(((x, y)) => y > ground_at(valley, x)) {
    swelling_line(edit pen, shade, contour, 0.8)
    for edit point in contour { point.1 -= 0.8 }
  }
}
