// What it means for a set of piers to be the best one. spacing.stet finds it.
import ./clearance { would_stone_do }
import ./grid { columns, meter }
import ./site { Site }

// A row of posts that gets from one end to the other, with a safe pier at each post between them.
pub spec fn is_layout(site: Site, posts: [Int], from: Int, to: Int) -> Bool {
  posts.size >= 2
    and posts[0] == from
    and posts[posts.size - 1] == to
    and every i in 1..posts.size { 0 <= from <= posts[i - 1] < posts[i] <= to <= columns }
    and every i in 1..posts.size - 1 { site.is_safe_footing(posts[i]) }
}

// No other layout costs less.
pub spec fn is_cheapest(site: Site, posts: [Int], from: Int, to: Int) -> Bool {
  opaque
  every other: List<Int> {
    if is_layout(site, other, from, to) { price(site, posts) <= price(site, other) }
  }
}

// The price of all the bays, and of the piers between them.
pub spec fn price(site: Site, posts: [Int]) -> Int {
  if posts.size < 2 { return 0 }
  first = bay_price(site, posts[0], posts[1])
  if posts.size == 2 { first } else { first + pier_price(site, posts[1]) + price(site, posts[1..]) }
}

pub spec fn bay_price(site: Site, from: Int, to: Int) -> Int {
  width = to - from
  if would_stone_do(site, from, to) { width * width } else { width * width + 200 * width + 3000 }
}

pub spec fn pier_price(site: Site, post: Int) -> Int {
  ground = site.valley.ground.get(post) else return 0
  36 + 4 * (site.track.rail(post) - ground) / meter
}

// No row of arches can cross this gap, even with a pier for every three meters of it.
pub spec fn needs_iron(site: Site, from: Int, to: Int) -> Bool {
  opaque
  every posts: List<Int> {
    if is_layout(site, posts, from, to) and 3 * (posts.size - 2) <= to - from {
      not is_all_stone(site, posts)
    }
  }
}

spec fn is_all_stone(site: Site, posts: [Int]) -> Bool {
  every i in 1..posts.size { would_stone_do(site, posts[i - 1], posts[i]) }
}

// Iron is dear enough to be a last resort. This fails if a change of prices makes it a bargain.
pub proof fn iron_is_a_last_resort(site: Site, from: Int, to: Int) {
  require not would_stone_do(site, from, to)
  require every posts: List<Int> {
    if is_layout(site, posts, from, to) { bay_price(site, from, to) <= price(site, posts) }
  }

  claim needs_iron(site, from, to)

  // Such a row costs at most 25 + 576 / 3 a meter, and a girder of any length costs more.
  prove 217 * (to - from) < bay_price(site, from, to)
  prove every posts: List<Int> {
    if is_layout(site, posts, from, to) and is_all_stone(site, posts) {
      price(site, posts) <= 25 * (to - from) + 576 * (posts.size - 2)
    }
  } by {
    stone_is_cheap(site, posts)
  }
}

// An arch costs at most 25 a meter, and the tallest pier 576.
proof fn stone_is_cheap(site: Site, posts: [Int]) {
  require posts.size >= 2 and is_all_stone(site, posts)
  claim price(site, posts) <= 25 * (posts[posts.size - 1] - posts[0]) + 576 * (posts.size - 2)

  prove bay_price(site, posts[0], posts[1]) <= 25 * (posts[1] - posts[0])

  if posts.size > 2 { stone_is_cheap(site, posts[1..]) }
}
