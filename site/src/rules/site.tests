import ./sites { level_track, over_plain }

fn outline(site: Site) -> List<(Int, Int, Kind)> {
  site.stretches().map(run => (run.from, run.to, run.kind))
}

test "the kind changes at the ground, and at four meters above it" {
  site = over_plain(Track { from: 20, rails: [999, 1000, 1400, 1401, 1401] })
  expect outline(site) == [(20, 21, :tunnel), (21, 23, :embankment), (23, 25, :span)]
}

test "a low track spans a river, and doesn't dam it" {
  var site = over_plain(level_track(0, 30, 11))
  site.valley.flood(10, 14)
  expect outline(site) == [(0, 10, :embankment), (10, 15, :span), (15, 30, :embankment)]
}

test "an embankment doesn't bury another track" {
  var site = over_plain(level_track(0, 30, 13))
  site.network.push(level_track(20, 60, 10))
  expect outline(site) == [(0, 20, :embankment), (20, 30, :span)]
}

test "a pier keeps three meters from the water" {
  var site = over_plain(level_track(0, 60, 40))
  site.valley.flood(20, 29)
  expect [17, 18, 32, 33].map(post => site.can_stand(post)) == [true, false, false, true]
}

test "a pier may stand over a deep tunnel or under a higher track, but not in a tram's way" {
  allowed = [4, 5, 39, 41].map(height => {
    var site = over_plain(level_track(0, 60, 40))
    site.network.push(level_track(0, 60, height))
    site.can_stand(30)
  })

  expect allowed == [true, false, false, true]
}
