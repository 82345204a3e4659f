// A tram's trial run. It starts at the lower end of its line, climbs, rests and comes back.
import math { pi }
import ./track { Track }

pub const tram_length = 10.0

const meters_a_second = 11.0
const rest_seconds = 1.5

// Where the middle of the tram is, in meters from the left of the picture.
pub fn tram_position(track: Track, seconds: F64) -> F64 {
  (left, right) = (terminus(track, track.from, 1.0), terminus(track, track.to(), -1.0))
  (low, high) = if climbs_rightward(track) { (left, right) } else { (right, left) }
  running = 2.0 + (right - left).abs() / meters_a_second
  leg = running + rest_seconds
  time = seconds.floor_mod(2.0 * leg)
  share = if time < leg { progress(time / running) } else { 1.0 - progress((time - leg) / running) }
  low + (high - low) * share
}

pub fn climbs_rightward(track: Track) -> Bool { track.rail(track.from) <= track.rail(track.to()) }

// A tram stops short of the end of its line, but goes out of sight where the line leaves the
// picture.
fn terminus(track: Track, post: Int, inward: F64) -> F64 {
  F64(post) + inward * tram_length * if track.stops_at(post) { 0.5 } else { -0.6 }
}

// It's slowest near each end.
fn progress(time: F64) -> F64 {
  if time >= 1.0 { 1.0 } else { 0.5 * time + 0.25 * (1.0 - (pi * time).cos()) }
}

test "a tram climbs from the lower end, rests and returns" {
  track = Track { from: 40, rails: List.filled_by(120, at => 9000 - 10 * at) }
  places = [0.0, 6.0, 12.0, 13.0, 19.5, 27.0].map(seconds => tram_position(track, seconds).round())
  expect places == [155.0, 100.0, 45.0, 45.0, 100.0, 155.0]
}

test "a tram never overhangs the end of its line" (tenths: u16) {
  track = Track { from: 40, rails: List.filled(each(10, 11, 199), 5000) }
  expect 45.0 <= tram_position(track, F64(tenths) / 10.0) <= F64(track.to()) - 5.0
}
