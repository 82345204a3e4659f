// Small sites for the other tests to build on. Heights here are in meters.
import random
import ./grid { Column, Height, columns, meter, nearest_column, nearest_height }
import ./site { Site }
import ./track { Track }
import ./valley { Valley }

pub fn level_track(from: Column, to: Int, height: Int) -> Track {
  Track { from, rails: List.filled(to - from, nearest_height(height * meter)) }
}

// A track over a plain that's 10 m high.
pub fn over_plain(track: Track) -> Site {
  Site { valley: Valley.flat(10 * meter), track, network: [track], place: 0 }
}

// A sloping track over crags, with up to three rivers and three other tracks.
pub fn rough_site(seed: Int) -> Site {
  var rng = random.new(seed)
  var valley = Valley { ..Valley.flat(0), ground: wandering(edit rng, columns, 50, 2 * meter) }
  for _ in 0..rng.below(4) {
    first = nearest_column(rng.below(columns + 10) - 10)
    valley.flood(first, nearest_column(first + 4 + rng.below(28)))
  }

  var network: List<Track> = [any_track(edit rng, columns, 130)]
  for _ in 0..rng.below(4) { network.push(any_track(edit rng, 30, 70)) }
  Site { valley: valley.eroded(), track: network[0], network, place: 0 }
}

// A rough site, with an earlier track and a later one that each run along a part of its own.
pub fn shared_site(seed: Int) -> Site {
  var rng = random.new(seed), site = rough_site(seed)
  for place in [0, site.network.size + 1] {
    first = rng.below(site.track.rails.size - 9)
    rails = site.track.rails[first..min(site.track.rails.size, first + 10 + rng.below(20))]
    site.network.insert(place, Track { from: site.track.from + first, rails })
  }

  Site { ..site, place: 1 }
}

// A track that passes so close over a stream or a short line that an arch may only just fit.
pub fn tight_site(seed: Int) -> Site {
  var rng = random.new(seed)
  is_wet = seed % 2 == 0
  height = nearest_height((if is_wet { 12 } else { 20 }) * meter + rng.below(5 * meter))
  var site = over_plain(Track { from: 80, rails: List.filled(50, height) })
  if is_wet {
    site.valley.flood(100, nearest_column(104 + rng.below(8)))
  } else {
    site.network.push(level_track(100, 110 + rng.below(4), 10))
  }

  Site { ..site, valley: site.valley.eroded() }
}

fn any_track(edit rng: random.Rng, longest: Int, highest: Int) -> Track {
  length = 10 + rng.below(longest - 9)
  from = (rng.below(columns - length + 40) - 20).clamp(0, columns - length)
  Track { from, rails: wandering(edit rng, length, highest, meter / 2) }
}

// Heights that start under `highest`, and change their slope every ten columns or so.
fn wandering(edit rng: random.Rng, length: Int, highest: Int, steepest: Int) -> List<Height> {
  var heights = List<Height>(), height = nearest_height(rng.below(highest * meter)), slope = 0
  for _ in 0..length {
    heights.push(height)
    if rng.below(10) == 0 { slope = rng.below(2 * steepest + 1) - steepest }
    height = nearest_height(height + slope)
  }

  heights
}
