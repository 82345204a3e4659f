import ./figures { caption }
import ./presets { Preset }
import ./scene { Refusal, Scene }
import ./sketches { is_level, level_lines, sketch, starts_and_lengths }

test "a line grows across a gap of 10 m, and is carried on to the edge" {
  var scene = level_lines([(0, 120, 60)])
  expect sketch(edit scene, :alter, [(131, 60), (235, 60)]) fails Refusal.no_line_near
  expect sketch(edit scene, :alter, [(130, 60), (133, 60)]) fails Refusal.too_narrow
  sketch(edit scene, :alter, [(130, 60), (235, 60)])
  expect scene == level_lines([(0, 239, 60)])
  expect caption(scene.plan()) == "240 meters of tramway, with 32 arches in 2 tiers"
}

test "a grown end is carried on to a hill, and no other end is" {
  var scene = level_lines([(0, 239, 40)])
  sketch(edit scene, :cut, [(100, 40), (0, 40)])
  sketch(edit scene, :cut, [(235, 40), (239, 40)])
  sketch(edit scene, :ground, [(0, 80), (39, 80)])
  sketch(edit scene, :alter, [(200, 40), (234, 40)])
  expect starts_and_lengths(scene) == [(101, 134)]
  sketch(edit scene, :alter, [(91, 40), (55, 40)])
  expect starts_and_lengths(scene) == [(48, 187)] and is_level(scene.tracks[0], 48, 234, 40)
}

test "the rails follow a stroke, and stay as they were 10 m beyond it" {
  var scene = level_lines([(0, 239, 60)])
  sketch(edit scene, :alter, [(60, 60), (120, 80), (180, 60)])
  expect starts_and_lengths(scene) == [(0, 240)] and not caption(scene.plan()).contains("iron")
  track = scene.tracks[0]
  expect is_level(track, 0, 49, 60) and is_level(track, 191, 239, 60)
  expect 7700 <= track.rail(120) <= 8000

  // Away from the seams, they're the very rails that Track would lay.
  var fresh = Preset.blank.scene()
  sketch(edit fresh, :track, [(60, 60), (120, 80), (180, 60)])
  for column in 76..=164 { expect track.rail(column) == fresh.tracks[0].rail(column) }

  // The stroke turns by 33 cm a meter where it begins, and that corner is rounded.
  expect sharpest_bend(track, 1, 238) < 10
}

// The most that the slope changes at any one of these columns, in centimeters a meter.
fn sharpest_bend(track: Track, first: Int, last: Int) -> Int {
  var sharpest = 0
  for column in first..=last {
    bend = track.rail(column - 1) + track.rail(column + 1) - 2 * track.rail(column)
    sharpest = max(sharpest, bend.abs())
  }

  sharpest
}

test "a stroke that's too steep makes a hump that a tram can climb" {
  var scene = level_lines([(0, 239, 60)])
  sketch(edit scene, :alter, [(100, 60), (110, 120), (120, 60)])
  track = scene.tracks[0]
  expect is_level(track, 0, 89, 60) and is_level(track, 131, 239, 60)
  expect track.rails.all(height => 6000 <= height <= 7050) and track.rail(110) > 6500
}

test "a stroke beside the rails is followed exactly, and eased into them" {
  var scene = level_lines([(0, 239, 60)])
  height = each(55, 57, 63, 65)
  sketch(edit scene, :alter, [(100, height), (104, height)])
  track = scene.tracks[0]
  expect is_level(track, 100, 104, height)
  offsets = List.filled_by(12, step => (track.rail(89 + step) - 6000).abs())
  expect offsets[0] == 0 and offsets[1] > 0 and offsets == offsets.sorted()
  for step in 0..12 { expect track.rail(89 + step) == track.rail(115 - step) }
}

test "a stroke that ends far above the rails gives way there, and is followed elsewhere" {
  var scene = level_lines([(0, 239, 60)])
  sketch(edit scene, :alter, [(60, 70), (180, 70)])
  expect [49, 60, 180, 191].map(column => scene.tracks[0].rail(column)) == [6000, 6550, 6550, 6000]
  expect is_level(scene.tracks[0], 85, 155, 70)
}

test "rails that turn back from a climbing stroke do so over a rounded summit" {
  var scene = level_lines([(0, 239, 60)])
  sketch(edit scene, :alter, [(60, 60), (120, 85)])
  expect scene.tracks[0].rail(99) > 7200 and sharpest_bend(scene.tracks[0], 80, 110) < 10
}

test "near the end of a line, no rails must stay, so the stroke doesn't give way" {
  var scene = level_lines([(50, 150, 60)])
  sketch(edit scene, :alter, [(60, 70), (140, 70)])
  expect starts_and_lengths(scene) == [(50, 101)] and is_level(scene.tracks[0], 50, 150, 70)
}

test "a line's last meters are raised or lowered with the stroke, and make no hook" {
  var raised = level_lines([(0, 239, 60)]), lowered = level_lines([(0, 239, 60)])
  sketch(edit raised, :alter, [(150, 60), (230, 80)])
  sketch(edit lowered, :alter, [(90, 60), (9, 40)])
  for track in raised.tracks + lowered.tracks { expect track.rails == track.rails.sorted() }
  expect 7900 <= raised.tracks[0].rail(239) <= 8000
  expect 4000 <= lowered.tracks[0].rail(0) <= 4100
}

test "the last meters keep their old slope at both ends" {
  var scene = Preset.blank.scene()
  sketch(edit scene, :track, [(50, 50), (150, 70)])
  sketch(edit scene, :alter, [(60, 56), (80, 60), (120, 60), (140, 64)])
  rails = scene.tracks[0].rails
  expect rails[..11] == List.filled_by(11, at => 5400 + 20 * at)
  expect rails[90..] == List.filled_by(11, at => 6400 + 20 * at)
}

test "a line's end moves with a stroke that's 10 m from it, and stays for one that's 11 m" {
  for (gap, end) in [(10, 6400), (11, 6000)] {
    var scene = level_lines([(50, 150, 60)])
    sketch(edit scene, :alter, [(50 + gap, 64), (150 - gap, 64)])
    expect (scene.tracks[0].rail(50), scene.tracks[0].rail(150)) == (end, end)
  }
}

test "last meters that would overshoot the stroke and the old rails level off, with no corner" {
  var scene = Preset.blank.scene()
  sketch(edit scene, :track, [(30, 40), (200, 74)])
  sketch(edit scene, :alter, [(40, 33), (190, 90)])
  track = scene.tracks[0]
  expect track.rails == track.rails.sorted() and (track.rail(30), track.rail(200)) == (3300, 9000)
  expect sharpest_bend(track, 31, 199) < 10
}

test "after a stroke that's too steep, the last meters climb on toward its end" {
  var scene = level_lines([(0, 239, 60)])
  sketch(edit scene, :alter, [(100, 60), (210, 60), (230, 90)])
  track = scene.tracks[0]
  expect track.rails == track.rails.sorted() and track.rail(230) < track.rail(239) <= 9000
}

test "a slope stays straight when it's traced, or drawn on from beyond either end" {
  var scene = Preset.blank.scene()
  sketch(edit scene, :track, [(80, 50), (160, 70)])
  sketch(edit scene, :alter, [(100, 55), (140, 65)])
  sketch(edit scene, :alter, [(168, 72), (200, 80)])
  sketch(edit scene, :alter, [(72, 48), (40, 40)])
  expect scene.tracks == [Track { from: 40, rails: List.filled_by(161, at => 4000 + 25 * at) }]
}

test "rails that climb to the top of the plate aren't lifted past it" {
  var scene = Preset.blank.scene()
  sketch(edit scene, :track, [(50, 88), (130, 128)])
  sketch(edit scene, :alter, [(100, 118), (120, 128)])
  expect scene.tracks[0].rails.max() == 12800
}

test "one of six lines can be altered, and the others stay as they were" {
  before = level_lines(List.filled_by(6, place => (0, 239, 20 + 20 * place)))
  var scene = copy before
  sketch(edit scene, :alter, [(60, 60), (120, 66), (180, 60)])
  expect List.filled_by(6, place => scene.tracks[place] != before.tracks[place])
    == [false, false, true, false, false, false]
}

test "a sample's line is yours once it's altered" {
  var scene = Preset.gorge.scene()
  sketch(edit scene, :alter, [(100, 81), (125, 86)])
  sketch(edit scene, :track, [(0, 120), (239, 120)])
  expect scene.tracks.size == 2
}
