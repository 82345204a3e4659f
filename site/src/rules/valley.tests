fn hillside() -> Valley {
  Valley { ..Valley.flat(0), ground: List.filled_by(columns, at => nearest_height(1000 + 50 * at)) }
}

test "rivers that touch become one" {
  var valley = Valley.flat(1000)
  valley.flood(10, 19)
  valley.flood(20, 24)
  valley.flood(100, 100)
  expect valley.rivers().map(river => (river.from, river.to)) == [(10, 25), (100, 101)]
}

test "a river on a hillside lies just under its lower bank, and cuts back the higher one" {
  var valley = hillside()
  valley.flood(11, 20)
  ground = valley.eroded().ground
  expect ground[10] == 1500
  expect ground[11..21].all(height => height == 1450)
  expect ground[21..27] == [1500, 1620, 1820, 2100, 2250, 2300]
}

test "a river at the edge of the picture takes the last column for its bank" {
  var valley = hillside()
  valley.flood(0, each(9, columns - 1))
  expect valley.eroded().ground[0..10].all(height => height == 950)
}

test "water is level, and never above a bank" (reaches: List<(Column, u8)>) {
  var valley = hillside()
  for (first, width) in reaches { valley.flood(first, nearest_column(first + width % 20)) }
  ground = valley.eroded().ground
  for river in valley.rivers() {
    level = ground[river.from]
    expect ground[river.from..river.to].all(height => height == level)
    expect level <= ground[nearest_column(river.from - 1)]
    expect level <= ground[nearest_column(river.to)]
  }
}
