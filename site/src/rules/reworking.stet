// Says what Alter and Cut have to do to a scene's lines. `Scene.paint` claims all of this.
import ./altering { Sides }
import ./cutting { are_pieces }
import ./scene { Brush, Refusal }
import ./stroke { Stroke }
import ./taking { find_join, nearest_line }
import ./track { Track }

// The first refusal that applies.
pub spec fn refusal_due(tracks: [Track], brush: Brush, stroke: Stroke) -> Refusal? {
  place = nearest_line(tracks, stroke.start()) else return Refusal.no_line_near
  (track, first, last) = (tracks[place], stroke.leftmost(), stroke.rightmost())
  if last - first < 4 { return Refusal.too_narrow }

  if brush == :cut {
    if last < track.from or first >= track.to() { return Refusal.too_narrow }
    is_split = first - track.from >= 10 and track.to() - last > 10
    return if is_split and tracks.size == 6 { Refusal.too_many_tracks } else { none }
  }

  other = find_join(tracks, place, stroke)?.other else return none
  Sides { left, right } = sides_of(track, tracks[other], stroke)
  (before, after) = (first - 11, last + 11)
  is_too_steep = left.from <= before
    and after < right.to()
    and 2 * (left.rail(before) - right.rail(after)).abs() > 100 * (after - before)
  if is_too_steep { Refusal.too_steep } else { none }
}

// The taken line's pieces stand in its place, and the other lines are as they were.
pub spec fn is_cut(before: [Track], after: [Track], stroke: Stroke) -> Bool {
  place = nearest_line(before, stroke.start()) else return false
  next = after.size - (before.size - place - 1)
  place <= next
    and after[..place] == before[..place]
    and are_pieces(after[place..next], before[place], stroke.leftmost(), stroke.rightmost())
    and after[next..] == before[place + 1..]
}

// The taken line, and any that it joins, are one line with the smaller number. The other lines are
// as they were, and in the same order.
pub spec fn is_altered(before: [Track], after: [Track], stroke: Stroke) -> Bool {
  place = nearest_line(before, stroke.start()) else return false
  other = find_join(before, place, stroke)?.other else place
  gone = if other == place { before.size } else { max(place, other) }
  after.size == before.size - (if other == place { 0 } else { 1 })
    and sides_of(before[place], before[other], stroke)
      .are_linked_by(after[min(place, other)], stroke)
    and every i, track in before {
      i == place or i == other or after[if i > gone { i - 1 } else { i }] == track
    }
}

spec fn sides_of(taken: Track, other: Track, stroke: Stroke) -> Sides {
  if stroke.finish().column >= taken.to() {
    Sides { left: taken, right: other }
  } else {
    Sides { left: other, right: taken }
  }
}

// No rails are moved or removed that are over 10 m to the left or right of the stroke.
pub spec fn keeps_far_rails(before: [Track], after: [Track], stroke: Stroke) -> Bool {
  every track in before {
    every column in track.from..track.to() {
      stroke.leftmost() - 10 <= column <= stroke.rightmost() + 10 or any line in after {
        line.crosses(column) and line.rail(column) == track.rail(column)
      }
    }
  }
}
