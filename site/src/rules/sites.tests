// Small sites for the other tests to build on. Heights here are in meters.
import ./grid { Column, meter, nearest_height }
import ./site { Site }
import ./track { Track }
import ./valley { Valley }

pub fn level_track(from: Column, to: Int, height: Int) -> Track {
  Track { from, rails: List.filled(to - from, nearest_height(height * meter)) }
}

// A track over a plain that's 10 m high.
pub fn over_plain(track: Track) -> Site {
  Site { valley: Valley.flat(10 * meter), track, network: [track] }
}
