// Why working back from the far end finds the cheapest piers.
part of spacing

// The route from this post costs what it says, and no other first bay would make it cheaper.
spec fn is_best(site: Site, routes: [Route], post: Int) -> Bool {
  to = routes.size - 1
  0 <= post < to <= columns
    and is_step(site, post, routes[post].next, to)
    and routes[post].cost == cost_by(site, routes, post, routes[post].next)
    and every next in post + 1..=to {
      if is_step(site, post, next, to) { routes[post].cost <= cost_by(site, routes, post, next) }
    }
}

spec fn is_step(site: Site, post: Int, next: Int, to: Int) -> Bool {
  post < next <= to and (next == to or site.is_safe_footing(next))
}

spec fn cost_by(site: Site, routes: [Route], post: Int, next: Int) -> Int {
  bay_price(site, post, next) + onward(site, routes, next)
}

// What's left to pay once a bay has reached this post.
spec fn onward(site: Site, routes: [Route], post: Int) -> Int {
  if 0 <= post < routes.size - 1 { pier_price(site, post) + routes[post].cost } else { 0 }
}

proof fn price_of_one_more(site: Site, posts: [Int], next: Int) {
  require posts.size >= 1

  spec last = posts[posts.size - 1]
  spec pier = if posts.size > 1 { pier_price(site, last) } else { 0 }
  claim price(site, posts + [next]) == price(site, posts) + pier + bay_price(site, last, next)

  if posts.size > 1 { price_of_one_more(site, posts[1..], next) }
}

// The layout may stop at a pier short of the span's end, so this covers a single bay's gap too.
proof fn no_layout_is_cheaper(site: Site, routes: [Route], posts: [Int], from: Int, to: Int) {
  require is_layout(site, posts, from, to) and is_step(site, from, to, routes.size - 1)
  require every post in from..routes.size - 1 { is_best(site, routes, post) }
  claim routes[from].cost <= price(site, posts) + onward(site, routes, to)

  if posts.size > 2 { no_layout_is_cheaper(site, routes, posts[1..], posts[1], to) }
}

proof fn best_bay_wastes_no_iron(site: Site, routes: [Route], from: Int, to: Int) {
  require 0 <= from < routes.size - 1 and to == routes[from].next
  require every post in from..routes.size - 1 { is_best(site, routes, post) }
  claim wastes_no_iron(site, from, to)

  prove every posts: List<Int> {
    if is_layout(site, posts, from, to) { bay_price(site, from, to) <= price(site, posts) }
  } by {
    no_layout_is_cheaper(site, routes, posts, from, to)
  }

  if not would_stone_do(site, from, to) { iron_is_a_last_resort(site, from, to) }
}
