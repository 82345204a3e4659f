import random
import ../rules/figures { entries }
import ../rules/grid { nearest_column, nearest_height }
import ../rules/line { Line }
import ../rules/scene { Plan }
import ../rules/sites { over_plain }
import ./ink { Ink }
import ./pen { meters }
import ./picture { Picture, drawn }

test "a girder at 128 m and its balloon are both on the plate" {
  plan = drawn([(:river, [(60, 14), (150, 14)]), (:track, [(20, 128), (100, 128)])])
  expect entries(plan).map(entry => entry.notes)
    == ["Up to 115 m high, with 3 piers, 12 arches, 1 iron girder and 1 balloon"]

  picture = Picture(plan)
  [chord] = picture.marks_of(:chord) else panic("there's one girder")
  gores = picture.marks_of(:crimson)
  expect chord.top + 0.3 <= 135.0
  expect gores.size == 4 and gores.all(gore => 128.5 < gore.bottom and gore.top < 135.0)
  expect chord.right == 101.0 and (gores[0].left + gores[3].right).is_near(202.0, 0.02)
}

// One girder over open water, between two balloons. Its rails are up to 128 m high, and may slope.
// One time in three, it stops within 8 m of each side of the plate.
fn high_girder(seed: Int) -> Plan {
  var rng = random.new(seed)
  is_wide = seed % 3 == 0
  from = nearest_column(1 + rng.below(if is_wide { 8 } else { 100 }))
  to = if is_wide { 239 - rng.below(8) } else { from + 14 + rng.below(100) }
  (highest, fall) = (12800 - rng.below(2) * rng.below(2500), rng.below(2) * rng.below(30))
  var rails = List.filled_by(to - from, at => nearest_height(highest - fall * at))
  if rng.below(2) == 0 { rails.reverse() }
  var site = over_plain(Track { from, rails })
  site.valley.flood(0, 239)
  Plan { valley: site.valley, lines: [Line(site)] }
}

test "all of a girder and its balloons is on the plate, and no mist hides a balloon" {
  set_time_limit(120s)
  picture = Picture(high_girder(each(0..90)))
  for ink in [Ink.girder, :chord, :strut, :tether, :crimson] {
    edge = meters(ink.width) / 2.0 - 0.001
    expect not picture.marks_of(ink).is_empty()
    for mark in picture.marks_of(ink) {
      expect mark.top + edge <= 135.0 and edge <= mark.left and mark.right + edge <= 240.0
    }
  }

  for gore in picture.marks_of(:crimson) {
    (near, far) = (gore.corners[6], gore.corners[gore.corners.size - 7])
    expect picture.at((near.0 + far.0) / 2.0, near.1) == :crimson
  }
}

test "a balloon, its tether and a bow are each full size, or else as large as there's room for" {
  set_time_limit(120s)
  plan = high_girder(each(0..90))
  (picture, track) = (Picture(plan), plan.lines[0].track)
  for i, tether in picture.marks_of(:tether) {
    gores = picture.marks_of(:crimson)[4 * i..4 * i + 4]
    (left, right, top) = (gores[0].left, gores[3].right, gores[0].top)
    expect tether.bottom.is_near(rail_at(track, tether.left), 0.01)
    expect (left + right).is_near(2.0 * tether.left, 0.02)

    (width, length) = (right - left, tether.top - tether.bottom)
    expect width.is_near(11.96, 0.02)
      or left < 0.1
      or right > 239.9
      or (top > 134.9 and length < 1.01)
    expect length.is_near(5.5, 0.01) or (top > 134.9 and 0.99 < length < 5.5)
  }

  // The middle of a truss is 5.35 m above the rails, and five sixths of its bow above that.
  [chord] = picture.marks_of(:chord) else panic("there's one girder")
  length = chord.right - chord.left
  bow = if length > 36.0 { min(9.0, length / 10.0) } else { 0.0 }
  (x, y) = chord.corners[chord.corners.size / 2]
  expect (y - rail_at(track, x)).is_near(5.35 + bow * 5.0 / 6.0, 0.07) or chord.top == 134.7
}
