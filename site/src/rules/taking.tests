import ./sites { level_track }

fn taken(tracks: [Track], column: Int, height: Int) -> Size? {
  nearest_line(tracks, Spot { column, height })
}

test "a line is within reach for 10 m in a straight line" {
  tracks = [level_track(50, 121, 60)]
  for (column, height) in [(130, 6000), (40, 6000), (80, 7000), (80, 5000), (126, 6800)] {
    expect taken(tracks, column, height) == 0
  }

  for (column, height) in [(131, 6000), (39, 6000), (80, 7001), (80, 4999), (126, 6801)] {
    expect taken(tracks, column, height) is none
  }

  expect taken([], 80, 6000) is none
}

test "a steep line is nearer than it is straight up or down" {
  steep = Track { from: 0, rails: List.filled_by(200, at => 50 * at) }
  expect taken([steep, level_track(0, 240, 70)], 100, 6010) == 0
}

test "the nearer of two lines is taken, and at a tie, the later" {
  (low, high) = (level_track(0, 240, 60), level_track(0, 240, 70))
  expect [6499, 6500, 6501].map(height => taken([low, high], 80, height)) == [0, 1, 1]
  expect [6499, 6500, 6501].map(height => taken([high, low], 80, height)) == [1, 1, 0]
}
