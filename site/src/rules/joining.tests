import ./figures { caption, entries }
import ./presets { Preset }
import ./scene { Refusal }
import ./sketches { extents, is_level, level_lines, sketch }

test "a stroke between two ends joins their lines, under the smaller number" {
  var scene = level_lines([(140, 239, 60), (0, 239, 5), (0, 100, 60)])
  sketch(edit scene, :alter, each([(100, 60), (140, 60)], [(140, 60), (100, 60)]))
  plan = scene.plan()
  expect caption(plan) == "480 meters of tramway, with 32 arches in 2 tiers and 1 tunnel"
  expect entries(plan).map(entry => (entry.line, entry.kind)) == [(1, "Span"), (2, "Tunnel")]
}

test "ends that overlap a little are joined" {
  var scene = level_lines([(0, 120, 70), (119, 239, 70)])
  sketch(edit scene, :alter, each([(105, 70), (126, 70)], [(134, 70), (113, 70)]))
  expect caption(scene.plan()) == "240 meters of tramway, with 45 arches in 3 tiers"
}

test "a join that's too steep is refused, and can be made from further back" {
  var scene = level_lines([(0, 100, 40), (120, 239, 62)])
  expect sketch(edit scene, :alter, [(100, 40), (120, 62)]) fails Refusal.too_steep
  expect sketch(edit scene, :alter, [(120, 62), (100, 40)]) fails Refusal.too_steep
  sketch(edit scene, :alter, [(90, 40), (120, 62)])
  expect extents(scene) == [(0, 240)]
  expect is_level(scene.tracks[0], 0, 79, 40) and is_level(scene.tracks[0], 131, 239, 62)
}

test "a join can be exactly one in two" {
  var scene = level_lines([(0, 100, 40), (120, 239, 61)])
  sketch(edit scene, :alter, [(100, 40), (120, 61)])
  expect scene.tracks[0].rails[89..132] == List.filled_by(43, at => 4000 + 50 * at)
}

test "a line with no rails that must stay can be joined at any height" {
  var scene = level_lines([(0, 100, 40), (120, 130, 120)])
  sketch(edit scene, :alter, [(100, 40), (120, 120)])
  expect extents(scene) == [(0, 131)] and is_level(scene.tracks[0], 0, 89, 40)
}

// The lines that are left when Alter is used on a first line, from 20 to 100 and 60 m high.
fn left_by(others: [(Int, Int, Int)], points: [(Int, Int)]) -> List<(Int, Int)> {
  var scene = level_lines([(20, 100, 60)] + others)
  sketch(edit scene, :alter, points)
  extents(scene)
}

test "a join needs the stroke to finish within 10 m of the other end" {
  expect left_by([(140, 200, 60)], [(100, 60), (130, 60)]) == [(20, 181)]
  expect left_by([(140, 200, 60)], [(100, 60), (134, 68)]) == [(20, 181)]
  expect left_by([(140, 200, 60)], [(100, 60), (150, 60)]) == [(20, 181)]
  expect left_by([(140, 200, 60)], [(100, 60), (129, 60)]) == [(20, 110), (140, 61)]
  expect left_by([(140, 200, 60)], [(100, 60), (133, 68)]) == [(20, 114), (140, 61)]
  expect left_by([(140, 200, 60)], [(100, 60), (151, 60)]) == [(20, 132), (140, 61)]
  expect left_by([(140, 200, 60)], [(100, 60), (140, 60), (120, 60)]) == [(20, 121), (140, 61)]
}

test "a join needs the stroke to finish past its own line, at an end that faces it" {
  expect left_by([(104, 200, 60)], [(80, 60), (100, 60)]) == [(20, 81), (104, 97)]
  expect left_by([(104, 200, 60)], [(80, 60), (101, 60)]) == [(20, 181)]
  expect left_by([(110, 140, 60)], [(80, 60), (140, 60)]) == [(20, 121), (110, 31)]
}

test "of several ends, the nearest is joined, and then the higher number" {
  low = (140, 200, 57)
  high = (140, 210, 63)
  expect left_by([low, high], [(100, 60), (140, 59)]) == [(20, 181), (140, 71)]
  expect left_by([low, high], [(100, 60), (140, 60)]) == [(20, 191), (140, 61)]
  expect left_by([high, low], [(100, 60), (140, 60)]) == [(20, 181), (140, 71)]
}

test "a short line's own far end doesn't keep it from a join" {
  var scene = level_lines([(120, 200, 60), (100, 109, 60)])
  sketch(edit scene, :alter, [(100, 60), (110, 60)])
  expect extents(scene) == [(100, 101)]
}

test "a cut can be mended" {
  var scene = Preset.blank.scene()
  sketch(edit scene, :track, [(20, 40), (220, 90)])
  whole = copy scene
  sketch(edit scene, :cut, [(100, 60), (140, 70)])
  sketch(edit scene, :alter, [(104, 61), (136, 69)])
  expect scene == whole
}
