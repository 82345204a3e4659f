import ../rules/presets { Preset }
import ../rules/sites { over_plain }
import ./picture { grazed, marks_on }

test "steam trails behind the tram, and stops in a tunnel" {
  line = Preset.gorge.scene().plan().lines[0]
  trail = steam(line, 10.1)
  expect trail.size == 8 and trail.all(puff => puff.x < placement(line.track, 10.1).x)
  expect steam(line, 22.0).is_empty()
}

test "a tram leans with the slope" {
  rising = Track { from: 40, rails: List.filled_by(100, at => 3000 + 50 * at) }
  expect placement(rising, 3.0).degrees.is_near(-26.57, 0.01)
}

test "the mist lies at the lower end" {
  (climb, lower_end) = each((10, 4000), (-10, 20000))
  track = Track { from: 40, rails: List.filled_by(160, at => 5000 + climb * at) }
  outline = mist(Line(over_plain(track)))[0].path
  first_x = outline[1..].cut(' ').0.to_int() else panic("a path begins with a point")
  expect (first_x - lower_end).abs() < 2500
}

test "every tram that comes into the open passes through its mist" {
  for line in grazed(each(0..60)).lines {
    clouds = marks_on(mist(line), :cloud)
    var is_open = false, is_misty = false
    for column in line.track.from..line.track.to() {
      if line.is_underground(column) { continue }
      x = F64(column) + 0.5
      is_open = true
      if clouds.any(cloud => cloud.encloses(x, rail_at(line.track, x) + 1.0)) { is_misty = true }
    }

    expect is_misty == is_open
  }
}
