import ./figures { caption, entries }
import ./presets { Preset }
import ./scene { Refusal }
import ./sketches { level_lines, sketch, starts_and_lengths }

test "a cut splits a viaduct, and each piece gets its own piers" {
  var scene = level_lines([(0, 239, 60)])
  sketch(edit scene, :cut, each([(100, 60), (139, 60)], [(139, 60), (120, 5), (100, 128)]))
  expect starts_and_lengths(scene) == [(0, 100), (140, 100)]
  expect caption(scene.plan()) == "200 meters of tramway, with 28 arches in 2 tiers"
  expect scene.plan().lines.map(line => line.bridges()[0].piers.size) == [8, 8]
}

fn left_by_cut(first: Int, last: Int) -> List<(Int, Int)> {
  var scene = level_lines([(0, 239, 60)])
  sketch(edit scene, :cut, [(first, 60), (last, 60)])
  starts_and_lengths(scene)
}

test "a piece under 10 m goes too, and a cut end isn't carried on to the edge" {
  expect left_by_cut(9, 50) == [(51, 189)]
  expect left_by_cut(10, 50) == [(0, 10), (51, 189)]
  expect left_by_cut(200, 229) == [(0, 200), (230, 10)]
  expect left_by_cut(200, 230) == [(0, 200)]
  expect left_by_cut(234, 239) == [(0, 234)]
  expect left_by_cut(9, 230).is_empty()
}

test "a cut has to cross 5 m" {
  expect left_by_cut(100, 103) fails Refusal.too_narrow
  expect left_by_cut(100, 104) == [(0, 100), (105, 135)]
}

test "a cut has to begin near a line, and then has to take some of it" {
  var scene = level_lines([(50, 120, 60)])
  expect sketch(edit scene, :cut, [(131, 60)]) fails Refusal.no_line_near
  expect sketch(edit scene, :cut, [(131, 60), (100, 60)]) fails Refusal.no_line_near
  expect sketch(edit scene, :cut, [(121, 60), (160, 60)]) fails Refusal.too_narrow
  expect sketch(edit scene, :cut, [(49, 60), (20, 60)]) fails Refusal.too_narrow
  sketch(edit scene, :cut, [(120, 60), (160, 60)])
  sketch(edit scene, :cut, [(50, 60), (20, 60)])
  expect starts_and_lengths(scene) == [(51, 69)]
}

test "the right piece takes the next number, and so is still earlier than the next line" {
  var scene = level_lines([(0, 239, 60), (40, 200, 60)])
  sketch(edit scene, :cut, [(15, 60), (25, 60)])
  expect starts_and_lengths(scene) == [(0, 15), (26, 214), (40, 161)]
  plan = scene.plan()
  expect caption(plan) == "390 meters of tramway, with 30 arches in 2 tiers and 1 iron girder"
  expect entries(plan)[1..].map(entry => (entry.line, entry.notes)) == [
    (2, "Up to 46 m high, with 15 piers and 28 arches"),
    (3, "Up to 46 m high, with 1 iron girder and 2 balloons"),
  ]
}

test "of two lines in one place, the later is cut" {
  var scene = level_lines([(0, 239, 60), (40, 200, 60)])
  sketch(edit scene, :cut, [(100, 60), (139, 60)])
  expect starts_and_lengths(scene) == [(0, 240), (40, 60), (140, 61)]
  for entry in entries(scene.plan())[1..] {
    expect entry.notes == "Up to 46 m high, with 1 iron girder and 2 balloons"
  }
}

test "the later lines move up when a cut takes all of one" {
  var scene = level_lines([(20, 40, 60), (60, 80, 60), (100, 120, 60)])
  sketch(edit scene, :cut, [(22, 60), (200, 60)])
  expect starts_and_lengths(scene) == [(60, 21), (100, 21)]
}

test "one of six lines can be shortened, but not split" {
  var scene = level_lines(List.filled_by(6, place => (0, 239, 20 + 20 * place)))
  expect sketch(edit scene, :cut, [(100, 60), (139, 60)]) fails Refusal.too_many_tracks
  expect sketch(edit scene, :cut, [(100, 60), (103, 60)]) fails Refusal.too_narrow
  sketch(edit scene, :cut, [(200, 60), (235, 60)])
  expect scene.tracks.map(track => track.rails.size) == [240, 240, 200, 240, 240, 240]
}

test "a sample's line is yours once it's cut, but not after a refusal" {
  var cut = Preset.gorge.scene(), refused = Preset.gorge.scene()
  sketch(edit cut, :cut, [(100, 81), (125, 83)])
  sketch(edit cut, :track, [(0, 120), (239, 120)])
  expect starts_and_lengths(cut) == [(0, 100), (126, 114), (0, 240)]
  expect sketch(edit refused, :cut, [(100, 40), (125, 40)]) fails Refusal.no_line_near
  sketch(edit refused, :track, [(0, 120), (239, 120)])
  expect refused.tracks == cut.tracks[2..]
}
