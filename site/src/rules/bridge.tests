import ./sites { level_track, over_plain }

fn girders(bridge: Bridge) -> List<(Int, Int)> {
  bridge.bays.filter(bay => bay.form is :girder).map(bay => (bay.from, bay.to))
}

test "a higher line gets wider arches, in more tiers" {
  shapes = [17, 65, 101].map(height => {
    bay = Bridge(over_plain(level_track(0, 240, height)), 0, 240).bays[3]
    (bay.width(), bay.arches().size)
  })

  expect shapes == [(8, 1), (16, 3), (20, 5)]
}

test "a river of 19 m is arched, and one of 20 m gets the shortest girder that clears it" {
  var site = over_plain(level_track(0, 240, 60))
  site.valley.flood(100, 118)
  arched = Bridge(site, 0, 240)
  expect girders(arched).is_empty() and arched.bays.any(bay => bay.from == 97 and bay.to == 122)

  site.valley.flood(119, 119)
  expect girders(Bridge(site, 0, 240)) == [(97, 123)]
}

test "a stream with no room for an arch gets a girder" {
  var site = over_plain(level_track(0, 240, 12))
  site.valley.flood(100, 109)
  expect girders(Bridge(site, 100, 110)) == [(100, 110)]
}

test "a girder steps over a lower track" {
  var site = over_plain(level_track(0, 240, 60))
  site.network.push(level_track(90, 150, 20))
  expect girders(Bridge(site, 0, 240)) == [(87, 153)]
}

test "a loose end stands on a pier, or hangs from a balloon over water" {
  var site = over_plain(level_track(50, 105, 60))
  site.valley.flood(100, 109)
  bridge = Bridge(site, 50, 105)
  expect bridge.piers.has(50) and bridge.balloons == [105] and girders(bridge) == [(97, 105)]
}

test "no arch is left dangling at the edge of the picture" {
  var site = over_plain(level_track(0, 240, 60))
  site.valley.flood(230, 239)
  bridge = Bridge(site, 0, 240)
  expect bridge.piers.has(0) and bridge.balloons.is_empty() and girders(bridge) == [(227, 240)]
}
