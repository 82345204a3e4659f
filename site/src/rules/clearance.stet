// The room for an arch in a bay: how high its crown may be, and what it has to stay above.
import ./arch { clear_width, cover, widest_arch, widest_opening }
import ./grid { Column, Post, columns, sky_height }
import ./site { Site }
import ./track { headroom }

// An arch springs this far above the water or a tram's way, which leaves room for the blocks under
// its feet, and daylight under those.
const toe_room = 90

// A crown may be under the picture, and a tram's roof above it.
type Level = Int where -cover <= it <= sky_height + headroom + toe_room

pub data Clearance { crown: Level = sky_height, floor: Level = 0 }

// Stone will do for a bay of up to 25 m, if both ends can bear it, and there's room for an arch
// that rises a quarter of its opening.
pub spec fn would_stone_do(site: Site, from: Int, to: Int) -> Bool {
  0 <= from < to <= min(columns, from + 25)
    and (site.track.runs_past(from) or site.is_safe_footing(from))
    and (site.track.runs_past(to) or site.is_safe_footing(to))
    and 4 * (highest_crown(site, from, to) - lowest_springing(site, from, to))
      >= widest_opening(to - from)
}

// This is 1.9 m under the lowest of the rails between two posts.
pub spec fn highest_crown(site: Site, from: Int, to: Int) -> Int {
  require 0 <= from <= to <= columns
  claim every column in from..to { result <= site.track.rail(column) - 190 }
  claim from == to or any column in from..to { result == site.track.rail(column) - 190 }
  claim -190 <= result <= sky_height

  if from == to { return sky_height }
  min(highest_crown(site, from, to - 1), site.track.rail(to - 1) - 190)
}

// The lowest that an arch may spring between two posts: 90 cm above any water or tram's way.
pub spec fn lowest_springing(site: Site, from: Int, to: Int) -> Int {
  require 0 <= from <= to <= columns
  claim every column in from..to { site.is_harmless(column, result - 90) }
  claim result == 0 or any column in from..to { not site.is_harmless(column, result - 91) }
  claim 0 <= result <= sky_height + 690

  if from == to { return 0 }
  earlier = lowest_springing(site, from, to - 1)
  if site.obstacle(to - 1) is some(top) { max(earlier, top + 90) } else { earlier }
}

pub spec fn Clearance.is_between(self, site: Site, from: Int, to: Int) -> Bool {
  0 <= from <= to <= columns
    and @crown == highest_crown(site, from, to)
    and @floor == lowest_springing(site, from, to)
}

pub fn Clearance.between(site: Site, from: Post, to: Post) -> Clearance {
  claim every column in from..to { site.is_harmless(column, result.floor - 90) }
  claim if from <= to { result.is_between(site, from, to) }

  var room = Clearance {}
  for column in from..to { room.include(site, column) }
  room
}

pub fn Clearance.include(edit self, site: Site, column: Column) {
  @crown = min(@crown, site.track.rail(column) - cover)
  if site.obstacle(column) is some(top) { @floor = max(@floor, top + toe_room) }
}

// An arch that rose less than a quarter of its width would be too flat to stand.
pub fn Clearance.suits_stone(self, width: Int) -> Bool {
  1 <= width <= widest_arch and 4 * (@crown - @floor) >= clear_width(width, cover)
}
