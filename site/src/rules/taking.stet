// Finds the line that a stroke of Alter or Cut is meant for, and the one that it joins.
import ./altering { anchors }
import ./grid { Side, Spot, meter }
import ./stroke { Stroke }
import ./track { Track }

const grasp = 10 * meter

// The place in the list of the line whose rails are nearest, if any are within reach.
pub fn nearest_line(tracks: [Track], spot: Spot) -> Size? {
  claim match result {
    some(place) => place < tracks.size and any column in tracks[place].from..tracks[place].to() {
      every rival, track in tracks {
        every other in track.from..track.to() {
          wins(squared(tracks[place], column, spot), place, squared(track, other, spot), rival)
        }
      }
    }
    none => every track in tracks {
      every column in track.from..track.to() { squared(track, column, spot) > 1000 * 1000 }
    }
  }

  claim if result is some(place) {
    tracks[place].from - 10 <= spot.column < tracks[place].to() + 10
  }

  nearest(tracks.map(track => some(distance_to_rails(track, spot))))
}

// The place of the line that Alter joins to the taken one, and the side that it's joined on.
pub data Join { other: Size, side: Side }

pub fn find_join(tracks: [Track], taken: Size, stroke: Stroke) -> Join? {
  proved require taken < tracks.size

  // Only a stroke that finishes past an end of its line joins another, and it does so at that end.
  spec is_past = not tracks[taken].crosses(stroke.finish().column)
  spec way = if stroke.finish().column < tracks[taken].from { Side.left } else { Side.right }
  claim if result is some(join) { is_past and join.side == way }

  // A facing end is always joined, whatever else the stroke finishes on.
  spec facing = facing_line(tracks, taken, way, stroke.finish())
  claim if is_past and facing is not none { result?.other == facing }
  claim if is_past and facing is none {
    match further_line(tracks, taken, way, stroke.finish()) {
      some(place) if is_absorbed(tracks[place], tracks[taken], way, stroke) =>
        result?.other == place
      else => result is none
    }
  }

  (line, finish) = (tracks[taken], stroke.finish())
  if line.crosses(finish.column) { return none }

  side: Side = if finish.column < line.from { :left } else { :right }
  if facing_line(tracks, taken, side, finish) is some(other) { return Join { other, side } }
  further = try further_line(tracks, taken, side, finish)
  if would_lose_rails(line, tracks[further], side, stroke) { return none }
  Join { other: further, side }
}

// Whatever rails the other line has over 10 m behind the stroke are the taken line's too.
spec fn is_absorbed(other: Track, taken: Track, side: Side, stroke: Stroke) -> Bool {
  if side == :left {
    taken.has_rails_of(other, stroke.rightmost() + 11, other.to())
  } else {
    taken.has_rails_of(other, other.from, stroke.leftmost() - 10)
  }
}

// Behind the stroke, a join has the taken line's rails. The other line may have some there that
// must stay, and they'd be lost unless they're the very same.
fn would_lose_rails(taken: Track, other: Track, side: Side, stroke: Stroke) -> Bool {
  claim result == not is_absorbed(other, taken, side, stroke)

  (before, after) = anchors(stroke)
  (from, to) = if side == :left { (after, other.to()) } else { (other.from, before + 1) }
  for column in from..to {
    if not taken.crosses(column) or taken.rail(column) != other.rail(column) { return true }
  }

  false
}

// The other line whose facing end is nearest to a spot on that side of the taken one.
fn facing_line(tracks: [Track], taken: Size, side: Side, spot: Spot) -> Size? {
  spec is_leftward = side == :left
  claim if result is some(place) { place < tracks.size }
  claim if result is some(place) {
    distance = to_end(tracks[place], is_leftward, spot)
    place != taken and every rival, track in tracks {
      rival == taken or wins(distance, place, to_end(track, is_leftward, spot), rival)
    }
  }

  claim if result is none {
    every rival, track in tracks {
      rival == taken or to_end(track, is_leftward, spot) > 1000 * 1000
    }
  }

  claim if result is some(place) {
    end = if is_leftward { tracks[place].to() - 1 } else { tracks[place].from }
    end - 10 <= spot.column <= end + 10
  }

  nearest(List.filled_by(tracks.size, place => {
    other = tracks[place]
    end = if side == :left { other.to() - 1 } else { other.from }
    if place == taken { none } else { some(distance_to_meter(other, end, spot)) }
  }))
}

// Of the lines that reach further to that side than the taken one, the one whose rails are nearest
// to a spot.
fn further_line(tracks: [Track], taken: Size, side: Side, spot: Spot) -> Size? {
  proved require taken < tracks.size

  claim match result {
    some(place) => place < tracks.size
      and reaches_further(tracks[place], tracks[taken], side)
      and any column in tracks[place].from..tracks[place].to() {
        every rival, track in tracks {
          not reaches_further(track, tracks[taken], side) or every other in track.from..track.to() {
            wins(squared(tracks[place], column, spot), place, squared(track, other, spot), rival)
          }
        }
      }
    none => every track in tracks {
      not reaches_further(track, tracks[taken], side)
        or every column in track.from..track.to() { squared(track, column, spot) > 1000 * 1000 }
    }
  }

  claim if result is some(place) {
    tracks[place].from - 10 <= spot.column < tracks[place].to() + 10
  }

  line = tracks[taken]
  nearest(tracks.map(other => {
    is_further = if side == :left { other.from < line.from } else { other.to() > line.to() }
    if is_further { some(distance_to_rails(other, spot)) } else { none }
  }))
}

// Whether a line is within 10 m, and is nearer than a rival, or as near with no lower number.
spec fn wins(distance: Int, place: Int, rival_distance: Int, rival: Int) -> Bool {
  distance <= 1000 * 1000
    and (distance < rival_distance or (distance == rival_distance and place >= rival))
}

// Some of the other line is past that end of the taken one.
spec fn reaches_further(other: Track, taken: Track, side: Side) -> Bool {
  (side == :left and other.from < taken.from) or (side == :right and other.to() > taken.to())
}

// A stroke that goes left meets a line's right end.
spec fn to_end(track: Track, is_leftward: Bool, spot: Spot) -> Int {
  squared(track, if is_leftward { track.to() - 1 } else { track.from }, spot)
}

spec fn squared(track: Track, column: Int, spot: Spot) -> Int {
  (across, up) = (100 * (column - spot.column), track.rail(column) - spot.height)
  across * across + up * up
}

// Of two that are as near, this is the later.
fn nearest(distances: [Int?]) -> Size? {
  claim is_nearest(result, distances, distances.size)

  var found: Size? = none, least = grasp * grasp
  for place, candidate in distances {
    // It has found the nearest of those so far.
    invariant is_nearest(found, distances, place)
    invariant if found is some(best) { distances[best] == least } else { least == grasp * grasp }

    if candidate is some(distance) and distance <= least { (found, least) = (place, distance) }
  }

  found
}

spec fn is_nearest(found: Size?, distances: [Int?], count: Int) -> Bool {
  require 0 <= count <= distances.size

  match found {
    some(place) => place < count and distances[place] is some(least) and every rival in 0..count {
      if distances[rival] is some(distance) { wins(least, place, distance, rival) }
    }
    none => every rival in 0..count {
      if distances[rival] is some(distance) { distance > 1000 * 1000 }
    }
  }
}

// Distances are in centimeters, and are left squared, so that a tie is exact.
fn distance_to_rails(track: Track, spot: Spot) -> Int {
  claim any column in track.from..track.to() { result == squared(track, column, spot) }
  claim every column in track.from..track.to() { result <= squared(track, column, spot) }
  claim if result <= 1000 * 1000 { track.from - 10 <= spot.column < track.to() + 10 }

  var least = distance_to_meter(track, track.from, spot)
  for column in track.from..track.to() {
    least = min(least, distance_to_meter(track, column, spot))
  }

  least
}

fn distance_to_meter(track: Track, column: Int, spot: Spot) -> Int {
  (across, up) = ((column - spot.column) * meter, track.rail(column) - spot.height)
  across * across + up * up
}
