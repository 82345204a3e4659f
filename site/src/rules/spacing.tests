import ./sites { level_track, over_plain }

// Tries every set of piers.
fn least_cost(site: Site, from: Int, to: Int) -> Int {
  var least = cost_of_bay(site, from, to)
  for post in from + 1..to {
    if not site.can_stand(post) { continue }
    least =
      min(least, cost_of_bay(site, from, post) + pier_cost(site, post) + least_cost(site, post, to))
  }

  least
}

fn cost_of_bay(site: Site, from: Int, to: Int) -> Int {
  bay_cost(to - from, Clearance.between(site, from, to).suits_stone(to - from))
}

test "no other set of piers is cheaper" {
  var site = over_plain(level_track(0, 240, each(15, 17, 40)))
  river = each(1, 12, 22)
  site.valley.flood(8, 7 + river)
  to = river + 17
  posts = choose_posts(site, 0, to)

  var cost = posts[1..posts.size - 1].sum(post => pier_cost(site, post))
  for i in 1..posts.size { cost += cost_of_bay(site, posts[i - 1], posts[i]) }
  expect cost == least_cost(site, 0, to)
}
