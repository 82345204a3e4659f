// Chooses where a span's piers stand, by finding the cheapest way across.
//
// A pier costs more the taller it is, and an arch costs the square of its width. So low ground gets
// many small arches, and a deep valley gets a few wide ones. Iron costs so much more than stone
// that it's a last resort.
import ./arch { widest_arch }
import ./clearance { Clearance }
import ./grid { Column, Post, meter }
import ./site { Site }

// What holds up one end of a span. `beyond` is something outside the picture.
pub table Support | bears_stone: Bool {
  land            | true
  pier            | true
  balloon         | false
  beyond          | false
}

// The land takes the weight where the track goes on. An end that's drawn in mid-air gets a pier,
// and if none can stand there, it hangs from a balloon or reaches out of the picture.
pub fn support(site: Site, post: Post) -> Support {
  if site.track.from < post < site.track.to() { return :land }
  if site.can_stand(post) { return :pier }
  if site.track.stops_at(post) { :balloon } else { :beyond }
}

// The cheapest way from some post to the end of the span. Its first bay ends at `next`.
data Route { cost: Int, next: Int }

// The posts at which bays begin and end, from `from` to `to`.
pub fn choose_posts(site: Site, from: Post, to: Post) -> List<Int> {
  require from < to
  claim result.size >= 2 and result[0] == from and result[result.size - 1] == to
  claim every i in 1..result.size { from <= result[i - 1] < result[i] <= to }
  claim every i in 1..result.size - 1 { site.can_stand(result[i]) }

  routes = cheapest_routes(site, from, to)
  var posts: List<Int> = [from], post: Int = from
  while post < to {
    post = routes[post].next
    posts.push(post)
  }

  posts
}

// Works back from the far end, and gives the best route from each post.
fn cheapest_routes(site: Site, from: Post, to: Post) -> List<Route> {
  claim result.size == to + 1
  claim every post in from..to { is_step(site, post, result[post].next, to) }

  is_firm = List.filled_by(to, post => post >= from and site.can_stand(post))
  bears_stone = List.filled_by(to + 1, post => support(site, post).bears_stone)
  var routes = List.filled(to + 1, Route { cost: 0, next: to })
  for post in reverse from..to {
    var best = Route { cost: Int.max_value(), next: to }, room = Clearance {}
    for next in post + 1..=to {
      width = next - post
      if width <= widest_arch { room.include(site, next - 1) }
      if next < to and not is_firm[next] { continue }

      is_stone = room.suits_stone(width) and bears_stone[post] and bears_stone[next]
      onward = if next < to { pier_cost(site, next) + routes[next].cost } else { 0 }
      cost = bay_cost(width, is_stone) + onward
      if cost < best.cost { best = Route { cost, next } }
    }

    routes[post] = best
  }

  routes
}

spec fn is_step(site: Site, post: Int, next: Int, to: Int) -> Bool {
  post < next <= to and (next == to or site.can_stand(next))
}

fn pier_cost(site: Site, post: Column) -> Int { 36 + 4 * site.drop(post) / meter }

fn bay_cost(width: Int, is_stone: Bool) -> Int {
  width * width + if is_stone { 0 } else { 3000 + 200 * width }
}
