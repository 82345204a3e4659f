// Chooses where a span's piers stand, by finding the cheapest way across.
//
// A pier costs more the taller it is, and an arch costs the square of its width. So low ground gets
// many small arches, and a deep valley gets a few wide ones. Iron costs so much more than stone
// that it's a last resort.
import ./arch { widest_arch }
import ./clearance { Clearance, would_stone_do }
import ./grid { Column, Post, columns, meter }
import ./site { Site }
import ./thrift {
  bay_price, iron_is_a_last_resort, is_cheapest, is_layout, needs_iron, pier_price, price,
}

part proofs/spacing

// What holds up one end of a span. `beyond` is something outside the picture.
pub table Support | bears_stone: Bool {
  land            | true
  pier            | true
  balloon         | false
  beyond          | false
}

// The land takes the weight where the track goes on. An end that's drawn in mid-air gets a pier,
// and if none can stand there, it hangs from a balloon or reaches out of the picture.
pub fn support(site: Site, post: Post) -> Support {
  if site.track.from < post < site.track.to() { return :land }
  if site.can_stand(post) { return :pier }
  if site.track.stops_at(post) { :balloon } else { :beyond }
}

// The cheapest way from some post to the end of the span. Its first bay ends at `next`.
data Route { cost: Int, next: Int }

// The posts at which bays begin and end, from `from` to `to`.
pub fn choose_posts(site: Site, from: Post, to: Post) -> List<Int> {
  require from < to
  claim never panics
  claim is_layout(site, result, from, to) and is_cheapest(site, result, from, to)
  claim every i in 1..result.size { wastes_no_iron(site, result[i - 1], result[i]) }

  routes = cheapest_routes(site, from, to)
  var posts: List<Int> = [from], post: Int = from
  while post < to {
    invariant from <= post <= to and posts.last() == post
    invariant routes[from].cost
      == price(site, posts)
        + if posts.size == 1 { routes[post].cost } else { onward(site, routes, post) }

    proof best_bay_wastes_no_iron(site, routes, post, routes[post].next)
    proof price_of_one_more(site, posts, routes[post].next)
    post = routes[post].next
    posts.push(post)
  }

  prove every other: List<Int> {
    if is_layout(site, other, from, to) { routes[from].cost <= price(site, other) }
  } by {
    no_layout_is_cheaper(site, routes, other, from, to)
  }

  posts
}

// Works back from the far end, and gives the best route from each post.
fn cheapest_routes(site: Site, from: Post, to: Post) -> List<Route> {
  claim never panics
  claim result.size == to + 1
  claim every post in from..to { is_best(site, result, post) }

  is_firm = List.filled_by(to, post => post >= from and site.can_stand(post))
  bears_stone = List.filled_by(to + 1, post => support(site, post).bears_stone)
  var routes = List.filled(to + 1, Route { cost: 0, next: to })
  for post in reverse from..to {
    invariant routes.size == to + 1 and every later in post..to { is_best(site, routes, later) }

    // Costs stay small, so no sum overflows.
    invariant every later in post..to { -1000 * (to - later) <= routes[later].cost <= 200_000 }

    var best = Route { cost: Int.max_value(), next: to }, room = Clearance {}
    for next in post + 1..to + 1 {
      invariant room.is_between(site, post, min(next - 1, post + widest_arch))
      invariant is_step(site, post, best.next, to)
      invariant best.cost == cost_by(site, routes, post, best.next)
        or (best.cost == Int.max_value() and best.next == to and next <= to)
      invariant every tried in post + 1..next {
        if is_step(site, post, tried, to) { best.cost <= cost_by(site, routes, post, tried) }
      }

      width = next - post
      if width <= widest_arch { room.include(site, next - 1) }
      if next < to and not is_firm[next] { continue }

      is_stone = room.suits_stone(width) and bears_stone[post] and bears_stone[next]
      prove is_stone == would_stone_do(site, post, next)
      rest = if next < to { pier_cost(site, next) + routes[next].cost } else { 0 }
      cost = bay_cost(width, is_stone) + rest
      prove cost == cost_by(site, routes, post, next)
      if cost < best.cost { best = Route { cost, next } }
    }

    prove best.cost <= bay_price(site, post, to) <= 200_000
    routes[post] = best
  }

  routes
}

fn pier_cost(site: Site, post: Column) -> Int { 36 + 4 * site.drop(post) / meter }

fn bay_cost(width: Int, is_stone: Bool) -> Int {
  width * width + if is_stone { 0 } else { 3000 + 200 * width }
}

pub spec fn wastes_no_iron(site: Site, from: Int, to: Int) -> Bool {
  would_stone_do(site, from, to) or needs_iron(site, from, to)
}
