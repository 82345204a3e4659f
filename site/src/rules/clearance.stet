// The room for an arch in a bay: how high its crown may be, and what it has to stay above.
import ./arch { clear_width, cover, widest_arch }
import ./grid { Column, Post, sky_height }
import ./site { Site }

pub data Clearance { crown: Int = sky_height, floor: Int = 0 }

pub fn Clearance.between(site: Site, from: Post, to: Post) -> Clearance {
  claim every column in from..to { site.is_harmless(column, result.floor) }

  var room = Clearance {}
  for column in from..to { room.include(site, column) }
  room
}

pub fn Clearance.include(edit self, site: Site, column: Column) {
  @crown = min(@crown, site.track.rail(column) - cover)
  @floor = max(@floor, site.obstacle(column) else 0)
}

// An arch that rose less than a quarter of its width would be too flat to stand.
pub fn Clearance.suits_stone(self, width: Int) -> Bool {
  1 <= width <= widest_arch and 4 * (@crown - @floor) >= clear_width(width, cover)
}
