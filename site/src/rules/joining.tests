import ./figures { caption, entries }
import ./presets { Preset }
import ./scene { Refusal }
import ./sketches { is_level, level_lines, sketch, starts_and_lengths }

test "a stroke between two ends joins their lines, under the smaller number" {
  var scene = level_lines([(140, 239, 60), (0, 239, 5), (0, 100, 60)])
  sketch(edit scene, :alter, each([(100, 60), (140, 60)], [(140, 60), (100, 60)]))
  plan = scene.plan()
  expect caption(plan) == "480 meters of tramway, with 32 arches in 2 tiers and 1 tunnel"
  expect entries(plan).map(entry => (entry.line, entry.kind)) == [(1, "Span"), (2, "Tunnel")]
}

test "ends that overlap a little are joined" {
  var scene = level_lines([(0, 120, 70), (119, 239, 70)])
  sketch(edit scene, :alter, each([(105, 70), (126, 70)], [(134, 70), (113, 70)]))
  expect caption(scene.plan()) == "240 meters of tramway, with 45 arches in 3 tiers"
}

test "a join that's too steep is refused, and can be made from further back" {
  var scene = level_lines([(0, 100, 40), (120, 239, 62)])
  expect sketch(edit scene, :alter, [(100, 40), (120, 62)]) fails Refusal.too_steep
  expect sketch(edit scene, :alter, [(120, 62), (100, 40)]) fails Refusal.too_steep
  sketch(edit scene, :alter, [(90, 40), (120, 62)])
  expect starts_and_lengths(scene) == [(0, 240)]
  expect is_level(scene.tracks[0], 0, 79, 40) and is_level(scene.tracks[0], 131, 239, 62)
}

test "a join can be exactly one in two" {
  var scene = level_lines([(0, 100, 40), (120, 239, 61)])
  sketch(edit scene, :alter, [(100, 40), (120, 61)])
  expect scene.tracks[0].rails[89..132] == List.filled_by(43, at => 4000 + 50 * at)
}

test "a line with no rails that must stay can be joined at any height" {
  var scene = level_lines([(0, 100, 40), (120, 130, 120)])
  sketch(edit scene, :alter, [(100, 40), (120, 120)])
  expect starts_and_lengths(scene) == [(0, 131)] and is_level(scene.tracks[0], 0, 89, 40)
}

// The lines that are left when Alter is used on a first line, from 20 to 100 and 60 m high.
fn left_by(others: [(Int, Int, Int)], points: [(Int, Int)]) -> List<(Int, Int)> {
  var scene = level_lines([(20, 100, 60)] + others)
  sketch(edit scene, :alter, points)
  starts_and_lengths(scene)
}

test "a join needs the stroke to finish within 10 m of the other line" {
  expect left_by([(140, 200, 60)], [(100, 60), (130, 60)]) == [(20, 181)]
  expect left_by([(140, 200, 60)], [(100, 60), (134, 68)]) == [(20, 181)]
  expect left_by([(140, 200, 60)], [(100, 60), (150, 60)]) == [(20, 181)]
  expect left_by([(140, 200, 60)], [(100, 60), (129, 60)]) == [(20, 110), (140, 61)]
  expect left_by([(140, 200, 60)], [(100, 60), (133, 68)]) == [(20, 114), (140, 61)]
  expect left_by([(140, 200, 60)], [(100, 60), (151, 60)]) == [(20, 181)]
  expect left_by([(140, 200, 60)], [(100, 60), (151, 71)]) == [(20, 132), (140, 61)]
  expect left_by([(140, 200, 60)], [(100, 60), (140, 60), (120, 60)]) == [(20, 121), (140, 61)]
}

test "a join needs the stroke to finish past its own line, by one that reaches further" {
  expect left_by([(104, 200, 60)], [(80, 60), (100, 60)]) == [(20, 81), (104, 97)]
  expect left_by([(104, 200, 60)], [(80, 60), (101, 60)]) == [(20, 181)]
  expect left_by([(110, 140, 60)], [(80, 60), (140, 60)]) == [(20, 121)]
  expect left_by([(80, 100, 64)], [(80, 60), (105, 64)]) == [(20, 86), (80, 21)]
  expect left_by([(80, 101, 64)], [(80, 60), (105, 64)]) == [(20, 86)]
  expect left_by([(20, 40, 64)], [(40, 60), (15, 64)]) == [(15, 86), (20, 21)]
  expect left_by([(19, 40, 64)], [(40, 60), (15, 64)]) == [(15, 86)]
}

test "of several ends, the nearest is joined, and then the higher number" {
  low = (140, 200, 57)
  high = (140, 210, 63)
  expect left_by([low, high], [(100, 60), (140, 59)]) == [(20, 181), (140, 71)]
  expect left_by([low, high], [(100, 60), (140, 60)]) == [(20, 191), (140, 61)]
  expect left_by([high, low], [(100, 60), (140, 60)]) == [(20, 181), (140, 71)]
}

test "a short line's own far end doesn't keep it from a join" {
  var scene = level_lines([(120, 200, 60), (100, 109, 60)])
  sketch(edit scene, :alter, [(100, 60), (110, 60)])
  expect starts_and_lengths(scene) == [(100, 101)]
}

test "a gap is mended from well along one piece to well along the other" {
  var scene = level_lines([(0, 239, 60)])
  sketch(edit scene, :cut, [(100, 60), (139, 60)])
  (start, finish) = each((80, 160), (160, 80), (80, 239))
  sketch(edit scene, :alter, [(start, 60), (finish, 60)])
  expect scene == level_lines([(0, 239, 60)])
}

test "a stroke that finishes 10 m over a line joins it, and one that's 11 m over doesn't" {
  before = level_lines([(0, 100, 60), (140, 239, 60)])
  var joined = copy before, lengthened = copy before
  sketch(edit joined, :alter, [(80, 60), (180, 70)])
  track = joined.tracks[0]
  expect starts_and_lengths(joined) == [(0, 240)] and track.rail(130) == 6500
  expect is_level(track, 0, 69, 60) and is_level(track, 191, 239, 60)
  sketch(edit lengthened, :alter, [(80, 60), (180, 71)])
  expect starts_and_lengths(lengthened) == [(0, 181), (140, 100)]
    and lengthened.tracks[1] == before.tracks[1]
}

test "a line that's joined along its length keeps the smaller number" {
  var scene = level_lines([(140, 239, 60), (0, 239, 5), (0, 100, 60)])
  sketch(edit scene, :alter, [(90, 60), (200, 60)])
  plan = scene.plan()
  expect caption(plan) == "480 meters of tramway, with 32 arches in 2 tiers and 1 tunnel"
  expect entries(plan).map(entry => (entry.line, entry.kind)) == [(1, "Span"), (2, "Tunnel")]
}

test "of several lines, the one with the nearest rails is joined, and then the higher number" {
  (height, left) = each((59, [(0, 201), (140, 71)]), (60, [(0, 211), (140, 61)]))
  var scene = level_lines([(0, 100, 60), (140, 200, 57), (140, 210, 63)])
  sketch(edit scene, :alter, [(100, 60), (170, height)])
  expect starts_and_lengths(scene) == left
}

test "a facing end within 10 m is joined, even by a stroke that finishes on another line" {
  var scene = level_lines([(0, 100, 60), (120, 200, 60), (175, 220, 66)])
  sketch(edit scene, :alter, [(100, 60), (170, 60)])
  expect starts_and_lengths(scene) == [(0, 221), (120, 81)]
}

test "a join along a line is refused if it's too steep, and can be exactly one in two" {
  var scene = level_lines([(0, 100, 40), (105, 239, 80)])
  expect sketch(edit scene, :alter, [(100, 40), (157, 80)]) fails Refusal.too_steep
  sketch(edit scene, :alter, [(100, 40), (158, 80)])
  expect starts_and_lengths(scene) == [(0, 240)]
  expect scene.tracks[0].rails[89..170] == List.filled_by(81, at => 4000 + 50 * at)
}

test "a joined line grows if the stroke passes the other's far end, by up to 10 m" {
  before = level_lines([(0, 100, 60), (120, 150, 60)])
  var joined = copy before, lengthened = copy before
  sketch(edit joined, :alter, [(80, 60), (160, 60)])
  expect joined == level_lines([(0, 160, 60)])
  sketch(edit lengthened, :alter, [(80, 60), (161, 60)])
  expect starts_and_lengths(lengthened) == [(0, 162), (120, 31)]
  expect left_by([(120, 225, 60)], [(80, 60), (230, 60)]) == [(20, 220)]
}

test "a line isn't joined if that would remove its rails over 10 m behind the stroke" {
  expect left_by([(70, 200, 66)], [(80, 60), (160, 66)]) == [(20, 181)]
  expect left_by([(69, 200, 66)], [(80, 60), (160, 66)]) == [(20, 141), (69, 132)]
  expect left_by([(0, 50, 66)], [(40, 60), (15, 66)]) == [(0, 101)]
  expect left_by([(0, 51, 66)], [(40, 60), (15, 66)]) == [(15, 86), (0, 52)]
  expect left_by([(0, 239, 66)], [(25, 60), (160, 66)]) == [(20, 141), (0, 240)]

  // Then it's no join, so it isn't refused for being steep, and no line that's further off is
  // joined.
  expect left_by([(0, 239, 120)], [(100, 60), (120, 120)]) == [(20, 101), (0, 240)]
  expect left_by([(0, 239, 66), (140, 200, 60)], [(80, 60), (160, 66)])
    == [(20, 141), (0, 240), (140, 61)]
}

test "a line that runs back along the taken one's very rails is joined, since none are lost" {
  var scene = level_lines([(50, 239, 60), (0, 100, 60)])
  sketch(edit scene, :alter, [(90, 60), (160, 60)])
  expect scene == level_lines([(0, 239, 60)])
}

test "a joined line covers the other where that runs on a little behind the taken one" {
  (start, finish, other) = each((22, 160, (15, 200, 66)), (98, 15, (0, 105, 66)))
  var scene = level_lines([(20, 100, 60), other])
  sketch(edit scene, :alter, [(start, 60), (60, 60), (finish, 66)])
  expect starts_and_lengths(scene) == [(other.0, other.1 - other.0 + 1)]
  expect scene.tracks[0].rail(if start < finish { 15 } else { 105 }) == 6000
}

test "a cut can be mended" {
  var scene = Preset.blank.scene()
  sketch(edit scene, :track, [(20, 40), (220, 90)])
  whole = copy scene
  sketch(edit scene, :cut, [(100, 60), (140, 70)])
  sketch(edit scene, :alter, [(104, 61), (136, 69)])
  expect scene == whole
}
