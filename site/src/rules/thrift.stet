// What it means for a set of piers to be the best one. spacing.stet finds it.
import ./clearance { would_stone_do }
import ./grid { columns, meter }
import ./site { Site }

// A row of posts that gets from one end to the other, with a safe pier at each post between them.
pub spec fn is_layout(site: Site, posts: [Int], from: Int, to: Int) -> Bool {
  posts.size >= 2
    and posts[0] == from
    and posts[posts.size - 1] == to
    and every i in 1..posts.size { 0 <= from <= posts[i - 1] < posts[i] <= to <= columns }
    and every i in 1..posts.size - 1 { site.is_safe_footing(posts[i]) }
}

// No other layout costs less.
pub spec fn is_cheapest(site: Site, posts: [Int], from: Int, to: Int) -> Bool {
  opaque
  every other: List<Int> {
    if is_layout(site, other, from, to) { price(site, posts) <= price(site, other) }
  }
}

// The price of all the bays, and of the piers between them.
pub spec fn price(site: Site, posts: [Int]) -> Int {
  if posts.size < 2 { return 0 }
  first = bay_price(site, posts[0], posts[1])
  if posts.size == 2 { first } else { first + pier_price(site, posts[1]) + price(site, posts[1..]) }
}

pub spec fn bay_price(site: Site, from: Int, to: Int) -> Int {
  width = to - from
  if would_stone_do(site, from, to) { width * width } else { width * width + 200 * width + 3000 }
}

pub spec fn pier_price(site: Site, post: Int) -> Int {
  ground = site.valley.ground.get(post) else return 0
  36 + 4 * (site.track.rail(post) - ground) / meter
}
