// What Cut leaves of a line.
import ./grid { Column }
import ./track { Track, shortest_track }

// The pieces on either side of the columns from `first` to `last`, from left to right.
pub fn pieces(track: Track, first: Column, last: Column) -> List<Track> {
  proved require first <= last and first < track.to() and last >= track.from
  claim are_pieces(result, track, first, last)

  var left_over = List<Track>()
  if first - track.from >= shortest_track {
    left_over.push(Track { from: track.from, rails: track.rails[..first - track.from] })
  }

  if track.to() - (last + 1) >= shortest_track {
    left_over.push(Track { from: last + 1, rails: track.rails[last + 1 - track.from..] })
  }

  left_over
}

// Each side of the cut is kept just as it was if it's 10 m long, and nothing else is.
pub spec fn are_pieces(found: [Track], track: Track, first: Int, last: Int) -> Bool {
  (has_left, has_right) = (first - track.from >= 10, track.to() - last > 10)
  found.size == (if has_left { 1 } else { 0 }) + (if has_right { 1 } else { 0 })
    and (not has_left or is_part(found[0], track, track.from, first))
    and (not has_right or is_part(found[found.size - 1], track, last + 1, track.to()))
}

spec fn is_part(piece: Track, track: Track, from: Int, to: Int) -> Bool {
  piece.from == from and piece.to() == to and piece.has_rails_of(track, from, to)
}
