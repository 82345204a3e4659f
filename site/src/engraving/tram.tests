import ../rules/presets { Preset }
import ../rules/sites { over_plain }

test "steam trails behind the tram, and stops in a tunnel" {
  line = Preset.gorge.scene().plan().lines[0]
  trail = steam(line, 10.1)
  expect trail.size == 8 and trail.all(puff => puff.x < placement(line.track, 10.1).x)
  expect steam(line, 22.0).is_empty()
}

test "a tram leans with the slope" {
  rising = Track { from: 40, rails: List.filled_by(100, at => 3000 + 50 * at) }
  expect placement(rising, 3.0).degrees.is_near(-26.57, 0.01)
}

test "the mist lies at the lower end" {
  (climb, lower_end) = each((10, 4000), (-10, 20000))
  track = Track { from: 40, rails: List.filled_by(160, at => 5000 + climb * at) }
  outline = mist(Line(over_plain(track)))[0].path
  first_x = outline[1..].cut(' ').0.to_int() else panic("a path begins with a point")
  expect (first_x - lower_end).abs() < 2500
}
