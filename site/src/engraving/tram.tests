import ../rules/presets { Preset }

test "steam trails behind the tram, and stops in a tunnel" {
  line = Preset.gorge.scene().plan().lines[0]
  trail = steam(line, 10.1)
  expect trail.size == 8 and trail.all(puff => puff.x < placement(line.track, 10.1).x)
  expect steam(line, 22.0).is_empty()
}
