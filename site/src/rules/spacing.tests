import ./bridge { Bridge }
import ./line { Line }
import ./sites { level_track, over_plain, rough_site, shared_site }

// A plain model of the choice, written from README.md. It reads only the site's own lists, and
// shares no price or survey with the program.
fn rail(site: Site, column: Int) -> Int { site.track.rails[column - site.track.from] }

// The top of the water, or of a lower tram's way. Beyond an end, a track is as high as that end.
fn hazards(site: Site, column: Int) -> List<Int> {
  ground = site.valley.ground[column]
  own = site.track.rails[(column - site.track.from).clamp(0, site.track.rails.size - 1)]
  var tops = List<Int>()
  if site.valley.wet[column] { tops.push(ground) }
  for place, other in site.network {
    height = other.rails.get(column - other.from) else continue
    is_lower = if place < site.place { height <= own } else { height < own }
    if is_lower and ground - 600 < height { tops.push(height + 600) }
  }

  tops
}

fn is_free(site: Site, post: Int) -> Bool {
  for column in max(0, post - 3)..min(240, post + 3) {
    if not hazards(site, column).is_empty() { return false }
  }

  true
}

fn can_be_arched(site: Site, from: Int, to: Int) -> Bool {
  if to - from > 25 { return false }
  if from == site.track.from and not is_free(site, from) { return false }
  if to == site.track.from + site.track.rails.size and not is_free(site, to) { return false }

  var lowest_rail = rail(site, from), floor = 0
  for column in from..to {
    lowest_rail = min(lowest_rail, rail(site, column))
    for top in hazards(site, column) { floor = max(floor, top + 90) }
  }

  4 * (lowest_rail - 190 - floor) >= max(100 * (to - from) - 260, 50 * (to - from))
}

fn cost_of_bay(width: Int, is_arched: Bool) -> Int {
  if is_arched { width.pow(2) } else { width.pow(2) + 200 * width + 3000 }
}

fn cost_of_pier(site: Site, post: Int) -> Int {
  36 + (rail(site, post) - site.valley.ground[post]) / 25
}

// The piers at the ends are left out, since there's no choice about them.
fn cost_of(bridge: Bridge, site: Site) -> Int {
  bridge.bays.sum(bay => cost_of_bay(bay.to - bay.from, bay.form is not :girder))
    + bridge.bays[1..].sum(bay => cost_of_pier(site, bay.from))
}

// Tries every set of piers.
fn least_cost(site: Site, from: Int, to: Int) -> Int {
  var least = cost_of_bay(to - from, can_be_arched(site, from, to))
  for post in from + 1..to {
    if not is_free(site, post) { continue }
    first = cost_of_bay(post - from, can_be_arched(site, from, post)) + cost_of_pier(site, post)
    least = min(least, first + least_cost(site, post, to))
  }

  least
}

// A long span has too many sets to try, so this keeps the cheapest way of reaching each free post.
fn least_cost_by_stages(site: Site, from: Int, to: Int) -> Int {
  var reached: List<(Int, Int)> = [(from, 0)]
  for post in from + 1..to {
    if is_free(site, post) {
      reached.push((post, least_arrival(site, reached, post) + cost_of_pier(site, post)))
    }
  }

  least_arrival(site, reached, to)
}

fn least_arrival(site: Site, reached: [(Int, Int)], post: Int) -> Int {
  ways =
    reached.map(((last, cost)) => cost + cost_of_bay(post - last, can_be_arched(site, last, post)))
  ways.min() else panic("a span has a start")
}

// Whether any row of arches would get across, at whatever cost.
fn can_be_crossed_in_stone(site: Site, from: Int, to: Int) -> Bool {
  var reached: List<Int> = [from]
  for post in from + 1..to {
    if is_free(site, post) and reached.any(last => can_be_arched(site, last, post)) {
      reached.push(post)
    }
  }

  reached.any(last => can_be_arched(site, last, to))
}

test "no other set of piers is cheaper" {
  var site = over_plain(level_track(0, 240, each(15, 17, 40)))
  river = each(1, 12, 22)
  site.valley.flood(8, 7 + river)
  to = river + 17
  expect cost_of(Bridge(site, 0, to), site) == least_cost(site, 0, to)
}

test "in rough country, each span is the cheapest, and has iron only where stone can't cross" {
  seed = each(0..200)
  site = each(rough_site(seed), shared_site(seed))
  for stretch in Line(site).stretches {
    :span(bridge) = stretch.work else continue
    (from, to) = (stretch.from, stretch.to)
    expect cost_of(bridge, site) == least_cost_by_stages(site, from, to)
    if List.filled_by(to - from, at => from + at).count(post => is_free(site, post)) <= 10 {
      expect cost_of(bridge, site) == least_cost(site, from, to)
    }

    for bay in bridge.bays {
      expect (bay.form is :girder) == not can_be_crossed_in_stone(site, bay.from, bay.to)
    }
  }
}

test "the rough sites have every kind of end, and both stone and iron over lower tracks" {
  var ends = List<Support>(), is_iron = List<Bool>()
  for seed in 0..200 {
    site = rough_site(seed)
    for stretch in Line(site).stretches {
      :span(bridge) = stretch.work else continue
      ends += [support(site, stretch.from), support(site, stretch.to)]
      for bay in bridge.bays {
        middle = (bay.from + bay.to) / 2
        if site.valley.wet[middle] or hazards(site, middle).is_empty() { continue }
        is_iron.push(bay.form is :girder)
      }
    }
  }

  for kind in Support.all { expect ends.count(end => end == kind) >= 10 }
  for choice in [false, true] { expect is_iron.count(found => found == choice) >= 10 }
}
