// The piers, arches and girders that carry one span.
import ./arch { Arch, are_stacked, clear_width, cover, lower_tiers, widest_opening }
import ./clearance { Clearance, highest_crown, would_stone_do }
import ./grid { Post, columns, meter, sky_height }
import ./site { Site }
import ./spacing { choose_posts, support, wastes_no_iron }
import ./thrift { is_cheapest, needs_iron }

pub type Form = stone(top: Arch, tiers: List<Arch>) | girder

// The gap between two posts, and what crosses it.
pub data Bay { from: Int, to: Int, form: Form }

// Piers and balloons are given by their posts.
pub data Bridge { bays: List<Bay>, piers: List<Int>, balloons: List<Int> }

pub fn Bay.width(self) -> Int { @to - @from }

// From the highest down.
pub fn Bay.arches(self) -> List<Arch> {
  match @form {
    :stone(top, tiers) => [top] + tiers
    :girder => []
  }
}

// All that the brief asks of a bridge from one post to another.
pub spec fn Bridge.is_sound(self, site: Site, from: Int, to: Int) -> Bool {
  0 <= from < to <= columns
    and divide(@bays, from, to)
    and every bay in @bays { bay.is_sound(site) }
    and @has_its_piers(site, from, to)
    and @has_its_balloons(site, from, to)
    and @bears_its_stone(site, from, to)
    and is_cheapest(site, [from] + @bays.map(bay => bay.to), from, to)
}

// Every meter is in exactly one bay, and they go from left to right.
spec fn divide(bays: [Bay], from: Int, to: Int) -> Bool {
  every column in from..to { bays.count(bay => bay.from <= column < bay.to) == 1 }
    and every bay in bays { from <= bay.from < bay.to <= to }
    and every i in 1..bays.size { bays[i - 1].to == bays[i].from }
}

// One pier stands wherever two bays meet, and one at an end of the track if it's safe there. There
// are no others.
spec fn Bridge.has_its_piers(self, site: Site, from: Int, to: Int) -> Bool {
  every post in @piers { from <= post <= to and site.is_safe_footing(post) }
    and are_distinct(@piers)
    and every bay in @bays { bay.to == to or @piers.has(bay.to) }
    and every bay in @bays {
      every post in @piers { post <= bay.from or bay.to <= post }
    }
    and every end in [from, to] {
      @piers.has(end) == (not site.track.runs_past(end) and site.is_safe_footing(end))
    }
}

// One balloon holds each end that stops in mid-air where no pier can stand. There are no others.
spec fn Bridge.has_its_balloons(self, site: Site, from: Int, to: Int) -> Bool {
  every post in @balloons { post == from or post == to }
    and are_distinct(@balloons)
    and every end in [from, to] {
      @balloons.has(end) == (site.track.stops_at(end) and not site.is_safe_footing(end))
    }
}

spec fn are_distinct(posts: [Int]) -> Bool {
  every later in 0..posts.size {
    every earlier in 0..later { posts[earlier] != posts[later] }
  }
}

// A bay is iron only if stone wouldn't do. Otherwise its top arch is as high and as wide as it can
// be.
spec fn Bay.is_sound(self, site: Site) -> Bool {
  :stone(top, tiers) =
    @form else return not would_stone_do(site, @from, @to) and needs_iron(site, @from, @to)

  would_stone_do(site, @from, @to)
    and top.crown == highest_crown(site, @from, @to)
    and top.opening == widest_opening(@to - @from)
    and @has_room_for(top, site)
    and every arch in tiers {
      @has_room_for(arch, site) and @is_clear_down_to(arch.crown - arch.rise, site)
    }
    and are_stacked(tiers, top.crown)
    // There's a second tier by 47 m of clear height, and another for each 20 m after that.
    and not @is_clear_down_to(top.crown - 47 * meter - tiers.size * 20 * meter, site)
}

// The arch is between the piers and under the rails. Its feet are 90 cm above the water and every
// lower tram's way, so they never rest on either.
spec fn Bay.has_room_for(self, arch: Arch, site: Site) -> Bool {
  require 0 <= @from <= @to <= columns

  arch.fits(@to - @from) and every column in @from..@to {
    arch.crown <= site.track.rail(column) - 190
      and site.is_harmless(column, arch.crown - arch.rise - 90)
  }
}

// Whether there's no ground, water or lower tram between the rails and this height.
spec fn Bay.is_clear_down_to(self, height: Int, site: Site) -> Bool {
  require 0 <= @from <= @to <= columns

  every column in @from..@to {
    site.valley.ground[column] <= height and site.is_harmless(column, height)
  }
}

// Stone rests on a pier or on the land at both ends, and never hangs from a balloon.
spec fn Bridge.bears_its_stone(self, site: Site, from: Int, to: Int) -> Bool {
  every bay in @bays {
    bay.form is :girder or every post in [bay.from, bay.to] {
      is_land = (post == from or post == to) and site.track.runs_past(post)
      (is_land or @piers.has(post)) and not @balloons.has(post)
    }
  }
}

// No pier is within 3 m of this column, and each arch that's over it springs above this height.
pub spec fn Bridge.stays_above(self, height: Int, column: Int) -> Bool {
  every post in @piers { not (post - 3 <= column < post + 3) } and every bay in @bays {
    if bay.from <= column < bay.to and bay.form is :stone(top, tiers) {
      top.crown - top.rise > height and every arch in tiers { arch.crown - arch.rise > height }
    }
  }
}

pub fn Bridge.new(site: Site, from: Post, to: Post) -> Bridge {
  require from < to
  claim never panics
  claim result.is_sound(site, from, to)

  posts = choose_posts(site, from, to)
  datum = tier_datum(site, from, to)
  ends: List<Int> = [from, to]
  prove every end in ends { 0 <= end <= columns }
  var bays = List<Bay>(), piers = ends.filter(end => support(site, end) == :pier)
  for i in 1..posts.size {
    invariant divide(bays, from, posts[i - 1]) and every bay in bays { bay.is_sound(site) }
    invariant bays.size == i - 1 and if i > 1 { bays[i - 2].to == posts[i - 1] }
    invariant every at, bay in bays { bay.to == posts[at + 1] }
    invariant every end in ends { piers.has(end) == (support(site, end) == :pier) }
    invariant are_distinct(piers) and every post in piers {
      site.is_safe_footing(post) and (from <= post <= posts[i - 1] or post == to)
    }

    invariant every bay in bays { bay.to == to or piers.has(bay.to) }
    invariant every bay in bays {
      every post in piers { post <= bay.from or bay.to <= post }
    }

    bays.push(Bay(site, posts[i - 1], posts[i], datum))
    if i < posts.size - 1 { piers.push(posts[i]) }
  }

  prove [from] + bays.map(bay => bay.to) == posts
  Bridge { bays, piers, balloons: ends.filter(end => support(site, end) == :balloon) }
}

fn Bay.new(site: Site, from: Post, to: Post, datum: Int) -> Bay {
  proved require wastes_no_iron(site, from, to) and -cover <= datum <= sky_height
  claim never panics
  claim result.from == from and result.to == to and result.is_sound(site)

  room = Clearance.between(site, from, to)
  is_firm = support(site, from).bears_stone and support(site, to).bears_stone
  if not is_firm or not room.suits_stone(to - from) { return Bay { from, to, form: :girder } }

  top = Arch(clear_width(to - from, cover), room.crown, room.floor)
  floor = max(room.floor, site.valley.ground[from..to].max() else 0)
  Bay { from, to, form: :stone(top, lower_tiers(to - from, room.crown, floor, datum)) }
}

// Tiers are measured down from the deepest part of the span, so its storeys are the even ones.
fn tier_datum(site: Site, from: Post, to: Post) -> Int {
  var deepest: Int = from
  for column in from..to {
    if site.drop(column) > site.drop(deepest) { deepest = column }
  }

  site.track.rail(deepest) - cover
}
