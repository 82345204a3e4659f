// Finds the line that a stroke of Alter or Cut is meant for, and the one that it joins.
import ./grid { Spot, meter }
import ./track { Track }

const grasp = 10 * meter

// The place in the list of the line whose rails are nearest, if any are within reach.
pub fn nearest_line(tracks: [Track], spot: Spot) -> Size? {
  nearest(tracks.map(track => some(distance_to_rails(track, spot))))
}

// The other line whose end is nearest to a spot past an end of the taken one, and faces it.
pub fn facing_line(tracks: [Track], taken: Size, spot: Spot) -> Size? {
  if tracks[taken].crosses(spot.column) { return none }

  nearest(List.filled_by(tracks.size, place => {
    other = tracks[place]
    end = if spot.column < tracks[taken].from { other.to() - 1 } else { other.from }
    if place == taken { none } else { some(distance_to_meter(other, end, spot)) }
  }))
}

// Of two that are as near, this is the later.
fn nearest(distances: [Int?]) -> Size? {
  var found: Size? = none, least = grasp * grasp
  for place, candidate in distances {
    if candidate is some(distance) and distance <= least { (found, least) = (place, distance) }
  }

  found
}

// Distances are in centimeters, and are left squared, so that a tie is exact.
fn distance_to_rails(track: Track, spot: Spot) -> Int {
  var least = distance_to_meter(track, track.from, spot)
  for column in track.from..track.to() {
    least = min(least, distance_to_meter(track, column, spot))
  }

  least
}

fn distance_to_meter(track: Track, column: Int, spot: Spot) -> Int {
  (across, up) = ((column - spot.column) * meter, track.rail(column) - spot.height)
  across * across + up * up
}
