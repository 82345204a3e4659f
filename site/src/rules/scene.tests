import ./figures { caption, entries }
import ./sketches { level_lines, sketch }
import ./track { headroom }

fn plain() -> Scene { Scene { valley: Valley.flat(10 * meter) } }

test "new ground follows the stroke, and blends into the old" {
  var scene = plain()
  sketch(edit scene, :ground, [(100, 38), (120, 38)])
  heights = [86, 93, 100, 120, 127, 134].map(column => scene.valley.ground[column])
  expect heights == [1000, 2400, 3800, 3800, 2400, 1000]
}

test "a straight stroke gives just that track, whichever way it's drawn" {
  var scene = plain()
  sketch(edit scene, :track, each([(50, 40), (150, 50)], [(150, 50), (50, 40)]))
  expect scene.tracks == [Track { from: 50, rails: List.filled_by(101, at => 4000 + 10 * at) }]
}

test "a track that stops just short reaches the edge or the hill" {
  var scene = plain()
  sketch(edit scene, :ground, [(200, 80), (239, 80)])
  sketch(edit scene, :track, [(9, 40), (185, 40)])
  expect (scene.tracks[0].from, scene.tracks[0].to()) == (0, 193)
}

test "a dab lays no track, and nor does a seventh stroke" {
  var scene = plain()
  expect sketch(edit scene, :track, [(50, 40), (58, 90)]) fails Refusal.too_short
  for n in 1..=6 { sketch(edit scene, :track, [(50, 20 * n), (59, 20 * n)]) }
  expect sketch(edit scene, :track, [(50, 30), (90, 30)]) fails Refusal.too_many_tracks
}

test "a dab of river makes a stream, even at the edge" {
  var scene = plain()
  for column in [0, 100, 239] { sketch(edit scene, :river, [(column, 10)]) }
  expect scene.valley.rivers().map(river => (river.from, river.to))
    == [(0, 3), (98, 103), (237, 240)]
}

test "the eraser takes a low bridge first, and its river the next time" {
  var scene = plain()
  sketch(edit scene, :river, [(90, 10), (110, 10)])
  sketch(edit scene, :track, [(50, 12), (150, 12)])
  sketch(edit scene, :eraser, [(100, 11)])
  expect scene.tracks.is_empty() and scene.valley.rivers().size == 1
  sketch(edit scene, :eraser, [(100, 11)])
  expect scene == plain()
  expect sketch(edit scene, :eraser, [(100, 11)]) fails Refusal.nothing_to_erase
}

// The brushes aren't proved never to panic. This looks for that, and states the harm afresh.
test "after any scribbles, no pier is wet or in a tram's way" (
  strokes: List<(Brush, Spot, Spot, Spot)>,
) {
  var scene = plain()
  for (brush, start, middle, end) in strokes {
    var stroke = Stroke(start)
    stroke.extend_to(middle)
    stroke.extend_to(end)
    scene.paint(brush, stroke) catch Refusal(_) { continue }
  }

  plan = scene.plan()
  for place, line in plan.lines {
    for post in line.bridges().flat_map(bridge => bridge.piers) {
      expect not plan.valley.wet[max(0, post - 1)..min(columns, post + 1)].has(true)
      for other_place, other in scene.tracks {
        if other_place == place or not other.crosses(post) { continue }
        is_above = (other.rail(post), other_place) > (line.track.rail(post), place)
        expect is_above or other.rail(post) + headroom <= plan.valley.ground[post]
      }
    }
  }
}

test "the eraser leaves the tracks and the rivers that it doesn't touch" {
  var scene = plain()
  sketch(edit scene, :track, [(50, 40), (150, 40)])
  sketch(edit scene, :river, [(20, 10), (30, 10)])
  before = copy scene
  sketch(edit scene, :track, [(50, 47), (150, 47)])
  sketch(edit scene, :river, [(40, 10), (50, 10)])
  for spot in [(100, 44), (40, 9)] { sketch(edit scene, :eraser, [spot]) }
  expect scene == before
}

test "on high ground, the eraser takes one river and not its neighbor 70 m away" {
  var scene = Scene(Valley.flat(80 * meter))
  for column in [80, 150] { sketch(edit scene, :river, [(column, 80)]) }
  expect sketch(edit scene, :eraser, [(122, 8)]) fails Refusal.nothing_to_erase
  sketch(edit scene, :eraser, [(110, 3)])
  expect scene.valley.rivers().map(river => river.from) == [148]
}

test "a long line steps over a short one that was drawn earlier at its height" {
  plan = level_lines([(40, 200, 60), (0, 239, 60)]).plan()
  expect entries(plan)[0].notes == "Up to 46 m high, with 12 piers and 22 arches"
  [bridge] = plan.lines[1].bridges() else panic("the line is one span")
  girders = bridge.bays.filter(bay => bay.form is :girder)
  expect girders.map(bay => (bay.from, bay.to)) == [(37, 204)]
  expect bridge.piers.has(37) and bridge.piers.has(204)
  expect bridge.bays[0].form is not :girder and bridge.bays.last()?.form is not some(:girder)
}

test "a line that's drawn twice is stone the first time, and iron the second" {
  plan = level_lines([(0, 239, 60), (0, 239, 60)]).plan()
  expect caption(plan) == "480 meters of tramway, with 32 arches in 2 tiers and 1 iron girder"
  expect entries(plan)[1].notes == "Up to 46 m high, with 1 iron girder"
}

test "of two low lines at one height, only the earlier is embanked" {
  plan = level_lines([(0, 239, 16), (40, 200, 16)]).plan()
  expect caption(plan) == "401 meters of tramway, with 1 iron girder and 1 embankment"
  expect entries(plan).map(entry => (entry.line, entry.notes))
    == [(1, "Up to 2 m high"), (2, "Up to 2 m high, with 1 iron girder and 2 balloons")]
}
