// Draws and measures scenes for any test that needs no page. Points are in meters along and up.
import ./presets { Preset }
import ./scene { Brush, Scene }
import ./stroke { Stroke }
import ./track { Track }

pub fn sketch(edit scene: Scene, brush: Brush, points: [(Int, Int)]) {
  scene.paint(brush, Stroke.through(points))
}

// A blank plate, with a track drawn for each first column, last column and height.
pub fn level_lines(lines: [(Int, Int, Int)]) -> Scene {
  var scene = Preset.blank.scene()
  for (first, last, height) in lines {
    sketch(edit scene, :track, [(first, height), (last, height)])
  }

  scene
}

pub fn starts_and_lengths(scene: Scene) -> List<(Int, Int)> {
  scene.tracks.map(track => (Int(track.from), Int(track.rails.size)))
}

pub fn is_level(track: Track, first: Int, last: Int, height: Int) -> Bool {
  track.rails[first - track.from..last + 1 - track.from].all(rail => rail == 100 * height)
}
