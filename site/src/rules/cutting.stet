// What Cut leaves of a line.
import ./grid { Column }
import ./track { Track, shortest_track }

// The pieces on either side of the columns from `first` to `last`, from left to right.
pub fn pieces(track: Track, first: Column, last: Column) -> List<Track> {
  proved require first <= last and first < track.to() and last >= track.from

  var left_over = List<Track>()
  if first - track.from >= shortest_track {
    left_over.push(Track { from: track.from, rails: track.rails[..first - track.from] })
  }

  if track.to() - (last + 1) >= shortest_track {
    left_over.push(Track { from: last + 1, rails: track.rails[last + 1 - track.from..] })
  }

  left_over
}
