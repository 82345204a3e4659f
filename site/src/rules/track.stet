// A line of rails, with one height for each column that it crosses.
import json { Json }
import ./grid { Column, Height, columns, meter }

// The room that a tram needs above its rails, including the lining of a tunnel.
pub const headroom = 6 * meter

// A track has to be as long as its tram.
pub const shortest_track = 10

pub data Track { from: Column, rails: List<Height> } where 1 <= rails.size <= columns - from
pub Track is Json

// The post at its right end.
pub fn Track.to(self) -> Int { @from + @rails.size }

pub fn Track.crosses(self, column: Int) -> Bool { @from <= column < @to() }

// Whether the line ends at this post. One that reaches the edge of the picture runs on beyond it.
pub fn Track.stops_at(self, post: Int) -> Bool {
  (post == @from or post == @to()) and 0 < post < columns
}

// Whether there are rails on both sides of this post.
pub spec fn Track.runs_past(self, post: Int) -> Bool { @crosses(post - 1) and @crosses(post) }

// Past either end, this is the height of that end.
pub fn Track.rail(self, column: Int) -> Height { @rails[column.clamp(@from, @to() - 1) - @from] }

// Whether this has the other's rails, at the same heights, from one post to another.
pub spec fn Track.has_rails_of(self, other: Track, from: Int, to: Int) -> Bool {
  every column in from..to { @crosses(column) and @rail(column) == other.rail(column) }
}

// Every rule finds the rails through these functions, and so would share a mistake in them.
pub proof fn rails_are_found(track: Track, column: Int) {
  claim track.to() - track.from == track.rails.size
  claim track.crosses(column) == (0 <= column - track.from < track.rails.size)
  claim every at, height in track.rails { track.rail(track.from + at) == height }
  claim if column < track.from { track.rail(column) == track.rails.first() }
  claim if column >= track.to() { track.rail(column) == track.rails.last() }
  claim every post in 1..columns {
    track.stops_at(post) == (track.crosses(post - 1) != track.crosses(post))
  }

  claim not track.stops_at(0) and not track.stops_at(columns)
}

test "a track's heights are found by the valley's columns" {
  track = Track { from: 5, rails: [100, 110, 120] }
  expect [4, 5, 6, 7, 8].map(column => track.rail(column)) == [100, 100, 110, 120, 120]
  expect [4, 5, 7, 8].map(column => track.crosses(column)) == [false, true, true, false]
}
