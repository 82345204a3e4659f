// Everything that someone has drawn, and what each brush does to it.
import json { Json }
import ./altering { Sides }
import ./course { course }
import ./cutting { pieces }
import ./grading { is_climbable, lay_track }
import ./grid { Column, Height, Side, Spot, columns, meter, nearest_height }
import ./line { Line, sound_line_keeps_clear }
import ./reworking { is_altered, is_cut, keeps_far_rails, refusal_due }
import ./site { Site }
import ./stroke { Stroke, smoothed }
import ./taking { find_join, nearest_line }
import ./track { Track, shortest_track }
import ./valley { Valley }

pub const most_tracks = 6

// A stroke of Alter or Cut has to cross this many columns.
const narrowest_change = 5

const narrowest_river = 5
const lowest_ground = 6 * meter

// New ground blends into the old over this many columns on each side.
const blend_columns = 14

// The eraser's radius, in meters.
pub const eraser_reach = 3

pub type Brush = ground | track | river | eraser | alter | cut

pub type Refusal =
  | too_short
  | too_many_tracks
  | nothing_to_erase
  | no_line_near
  | too_narrow
  | too_steep

// A sample's tracks make way for the first one that's drawn. Otherwise they'd leave no place for
// its piers, and someone's first line would be all iron.
pub type Scene {
  pub readonly valley: Valley,
  pub readonly tracks: List<Track> = [],
  pub is_sample: Bool = false,
} where tracks.size <= most_tracks
  // Every line can carry its tram. A save is tested for this as it's read.
  claim every track in @tracks { track.rails.size >= 10 and is_climbable(track.rails) }

pub Scene is Json

pub fn Scene.new(take valley: Valley) -> Scene { Scene { valley } }

// What gets engraved: the valley as its rivers have left it, and the works for each track.
pub data Plan { valley: Valley, lines: List<Line> }

// The works are never stored. They're planned afresh from the whole scene, so a later stroke can't
// leave an old pier in a new river, or across a new track.
pub fn Scene.plan(self) -> Plan {
  claim never panics
  claim terminates
  claim result.valley.is_worn_from(@valley) and result.lines.size == @tracks.size
  claim every i in 0..@tracks.size {
    site = Site { valley: result.valley, track: @tracks[i], network: @tracks, place: i }
    result.lines[i].is_sound(site)
  }

  claim every later in 0..@tracks.size {
    every earlier in 0..later {
      one_gives_way(result.lines[earlier], result.lines[later], result.valley)
    }
  }

  valley = @valley.eroded()
  lines = List.filled_by(@tracks.size, place => {
    Line(Site { valley: copy valley, track: @tracks[place], network: copy @tracks, place })
  })

  prove every upper in 0..@tracks.size {
    every lower in 0..@tracks.size {
      every column in 0..columns {
        (under, over) = (@tracks[lower].rail(column), @tracks[upper].rail(column))
        if @tracks[lower].crosses(column) and (under < over or (under == over and lower < upper)) {
          lines[upper].keeps_clear_of(@tracks[lower], column, valley)
        }
      }
    }
  } by {
    site = Site { valley, track: @tracks[upper], network: @tracks, place: upper }
    sound_line_keeps_clear(lines[upper], site, lower, column)
  }

  Plan { valley, lines }
}

// Of two lines over the same meter, exactly one is the lower, and the other keeps out of its tram's
// way. At one height, the lower is the earlier, which is the one with the smaller number.
spec fn one_gives_way(earlier: Line, later: Line, valley: Valley) -> Bool {
  every column in 0..columns {
    if earlier.track.crosses(column) and later.track.crosses(column) {
      if earlier.track.rail(column) <= later.track.rail(column) {
        later.keeps_clear_of(earlier.track, column, valley)
      } else {
        earlier.keeps_clear_of(later.track, column, valley)
      }
    }
  }
}

// Returns what Alter or Cut has made of the line that it took. The other brushes take none.
pub fn Scene.paint(edit self, brush: Brush, stroke: Stroke) -> ignorable List<Track> {
  claim if fails { self == old self }

  // A brush spoils none of the other brushes' work.
  claim brush == :ground or @valley.ground == old @valley.ground
  claim brush is :river | :eraser or @valley.wet == old @valley.wet
  claim if brush is :ground | :river { @tracks == old @tracks }

  // A visitor's tracks never come to count as a sample's, which the next track would sweep away.
  claim if @is_sample { old @is_sample }

  // A river floods all that the stroke crosses, and dries nothing.
  claim if brush == :river {
    every column in 0..columns {
      is_crossed = stroke.leftmost() <= column <= stroke.rightmost()
      if is_crossed or (old @valley.wet)[column] { @valley.wet[column] }
    }
  }

  // The eraser takes just the tracks that it comes within 3 m of.
  claim if brush == :eraser {
    every track in @tracks { (old @tracks).has(track) and not is_rubbed(track, stroke) }
      and every track in old @tracks { @tracks.has(track) or is_rubbed(track, stroke) }
  }

  // Ground and rivers are never refused. A track is added if it's long enough and there's room.
  spec kept = if old @is_sample { 0 } else { old @tracks.size }
  spec is_long_enough = stroke.rightmost() - stroke.leftmost() >= 9
  claim if brush is :ground | :river { succeeds }
  claim if brush == :track { succeeds == (is_long_enough and kept < 6) }
  claim if brush == :track and succeeds {
    @tracks.size == kept + 1 and @tracks[..kept] == (old @tracks)[..kept] and not @is_sample
  }

  // Alter and Cut do just what reworking.stet says, and make a sample's lines the visitor's own.
  claim if brush is :alter | :cut {
    keeps_far_rails(old @tracks, @tracks, stroke)
      and match refusal_due(old @tracks, brush, stroke) {
        some(refusal) => fails refusal
        none => succeeds and not @is_sample
      }
  }

  claim if brush == :alter and succeeds { is_altered(old @tracks, @tracks, stroke) }
  claim if brush == :cut and succeeds { is_cut(old @tracks, @tracks, stroke) }

  match brush {
    :ground => @shape_ground(stroke)
    :track => @add_track(stroke)
    :river => @add_river(stroke)
    :eraser => @erase(stroke)
    :alter => return [@alter(stroke)]
    :cut => return @cut(stroke)
  }

  []
}

spec fn is_rubbed(track: Track, stroke: Stroke) -> Bool {
  any spot in stroke.spots {
    track.from - 3 <= spot.column < track.to() + 3
      and -300 <= spot.height - track.rail(spot.column) <= 300
  }
}

fn Scene.shape_ground(edit self, stroke: Stroke) {
  (first, last) = (stroke.leftmost(), stroke.rightmost())
  drawn = smoothed(craggy(stroke.profile(), first), 1)
  for column in max(0, first - blend_columns)..min(columns, last + blend_columns) {
    nearest = column.clamp(first, last)
    distance = (column - nearest).abs()
    height = max(lowest_ground, drawn[nearest - first])
    @valley.ground[column] = height + (@valley.ground[column] - height) * distance / blend_columns
  }
}

// Nudges each height sideways, which breaks a slope into ledges and leaves level ground level.
fn craggy(heights: [Height], first: Column) -> List<Height> {
  nudges = [0, 1, 1, 2, 1, 0, 0, -1, -1, 0, 0, 1, 0, -1, -2, -2, -1, -1, 0, 1, 1, 0, -1]
  List.filled_by(heights.size, at => {
    heights[(at + nudges[(first + at) % nudges.size]).clamp(0, heights.size - 1)]
  })
}

fn Scene.add_track(edit self, stroke: Stroke) {
  if @tracks.size >= most_tracks and not @is_sample { fail Refusal.too_many_tracks }
  if stroke.rightmost() - stroke.leftmost() + 1 < shortest_track { fail Refusal.too_short }
  if @is_sample { @tracks.clear() }
  @is_sample = false
  @tracks.push(lay_track(stroke, @valley.eroded()))
}

// The place of the line that a stroke of Alter or Cut works on.
fn Scene.take_line(self, stroke: Stroke) -> Size {
  place = nearest_line(@tracks, stroke.start()) else fail Refusal.no_line_near
  if stroke.rightmost() - stroke.leftmost() + 1 < narrowest_change { fail Refusal.too_narrow }
  place
}

// Returns the altered line, which includes any that it has joined.
fn Scene.alter(edit self, stroke: Stroke) -> Track {
  place = @take_line(stroke)
  join = find_join(@tracks, place, stroke)
  other = join?.other else place
  sides = if join?.side == Side.left {
    Sides { left: @tracks[other], right: @tracks[place] }
  } else {
    Sides { left: @tracks[place], right: @tracks[other] }
  }

  if not sides.can_be_linked(stroke) { fail Refusal.too_steep }
  altered = sides.linked(stroke, @valley.eroded())
  @tracks[min(place, other)] = altered
  if other != place { @tracks.remove(max(place, other)) }
  @is_sample = false
  altered
}

// Returns the pieces that are left of the line.
fn Scene.cut(edit self, stroke: Stroke) -> List<Track> {
  place = @take_line(stroke)
  (track, first, last) = (@tracks[place], stroke.leftmost(), stroke.rightmost())
  if last < track.from or first >= track.to() { fail Refusal.too_narrow }
  left_over = pieces(track, first, last)
  tracks = @tracks[..place] + left_over + @tracks[place + 1..]
  if tracks.size > most_tracks { fail Refusal.too_many_tracks }
  @tracks = tracks
  @is_sample = false
  left_over
}

fn Scene.add_river(edit self, stroke: Stroke) {
  middle = (stroke.leftmost() + stroke.rightmost()) / 2
  first = min(stroke.leftmost(), max(0, middle - narrowest_river / 2))
  last = max(stroke.rightmost(), min(columns - 1, middle + narrowest_river / 2))
  @valley.flood(first, last)
}

// Takes away every track that the stroke touches, or if there are none, every river.
fn Scene.erase(edit self, stroke: Stroke) {
  kept = @tracks.filter(track => not stroke.spots.any(spot => touches(spot, track)))
  if kept.size < @tracks.size {
    @tracks = kept
    return
  }

  worn = @valley.eroded()
  touched = @valley.rivers().filter(river => {
    course(worn, river)
      .any(reach => stroke.spots.any(spot => reach.is_near(spot, F64(eraser_reach))))
  })

  if touched.is_empty() { fail Refusal.nothing_to_erase }
  for river in touched {
    for column in river.from..river.to { @valley.wet[column] = false }
  }
}

fn touches(spot: Spot, track: Track) -> Bool {
  track.from - eraser_reach <= spot.column < track.to() + eraser_reach
    and (spot.height - track.rail(spot.column)).abs() <= eraser_reach * meter
}
