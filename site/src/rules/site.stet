// What a surveyor finds along one track: the ground, the water and the other tracks.
import ./grid { Column, Height, Post, columns, meter, sky_height }
import ./runs { Run, are_in_order, runs }
import ./track { Track, headroom }
import ./valley { Valley }

pub const highest_embankment = 4 * meter

// A pier needs this many columns on each side of its post.
const footing = 3

pub type Kind = tunnel | embankment | span

// `network` is every track in the valley, in the order of their lines' numbers, and `place` is
// where `track` comes in that order. Of two at one height, the one with the smaller number is the
// lower, so a track is never in its own way.
pub data Site { valley: Valley, track: Track, network: List<Track>, place: Size }

pub fn Site.ground(self, column: Column) -> Height { @valley.ground[column] }

// How far the rails are above the ground or the water.
pub fn Site.drop(self, column: Column) -> Int { @track.rail(column) - @ground(column) }

// The height that masonry has to stay above, to keep out of the water and off the lower tracks.
// It's none where masonry can go right down to the ground.
pub fn Site.obstacle(self, column: Column) -> Int? {
  claim @is_harmless(column, result else -1)
  claim (result is none) == @is_harmless(column, -1)
  claim if result is some(least) {
    0 <= least <= sky_height + 600 and not @is_harmless(column, least - 1)
  }

  var top: Int? = if @valley.wet[column] { @ground(column) } else { none }
  for place, other in @network {
    roof = other.rail(column) + headroom
    is_below = other.crosses(column) and (other.rail(column), place) < (@track.rail(column), @place)
    if is_below and roof > @ground(column) { top = max(top else 0, roof) }
  }

  top
}

// Whether a wall in this column, from `bottom` up to the rails, would keep out of the water and out
// of every tram's way. Only the part above the ground is built, so -1 means "from the ground".
pub spec fn Site.is_harmless(self, column: Int, bottom: Int) -> Bool {
  ground = @valley.ground[column]
  (not @valley.wet[column] or bottom >= ground) and every place, other in @network {
    not other.crosses(column)
      or @track.rail(column) < other.rail(column)
      or (@track.rail(column) == other.rail(column) and @place <= place)
      or other.rail(column) + 6 * meter <= max(bottom, ground)
  }
}

// Whether a pier could go from the rails to the ground, anywhere within three meters of this post.
pub spec fn Site.is_safe_footing(self, post: Int) -> Bool {
  every column in max(0, post - 3)..min(columns, post + 3) { @is_harmless(column, -1) }
}

pub fn Site.can_stand(self, post: Post) -> Bool {
  claim result == @is_safe_footing(post)

  for column in max(0, post - footing)..min(columns, post + footing) {
    if @obstacle(column) is not none { return false }
  }

  true
}

// The kind of work that the rules ask for in a column.
pub spec fn Site.calls_for(self, column: Int) -> Kind {
  height = @track.rail(column) - @valley.ground[column]
  if height < 0 { return :tunnel }
  if height <= 4 * meter and @is_harmless(column, -1) { :embankment } else { :span }
}

pub fn Site.kind(self, column: Column) -> Kind {
  claim result == @calls_for(column)

  drop = @drop(column)
  if drop < 0 { return :tunnel }
  if drop <= highest_embankment and @obstacle(column) is none { :embankment } else { :span }
}

pub fn Site.stretches(self) -> List<Run<Kind>> {
  // Every meter of the track is in exactly one stretch, and that stretch is of the right kind.
  claim every column in @track.from..@track.to() {
    result.count(run => run.from <= column < run.to) == 1
  }

  claim every run in result { @is_stretch(run) }
  claim are_in_order(result)

  kinds = List.filled_by(@track.rails.size, at => @kind(@track.from + at))
  runs(kinds, start: @track.from)
}

// A stretch is all of one kind, and goes on for as long as that kind does.
pub spec fn Site.is_stretch(self, run: Run<Kind>) -> Bool {
  @track.from <= run.from < run.to <= @track.to()
    and every column in run.from..run.to { @calls_for(column) == run.kind }
    and (run.from == @track.from or @calls_for(run.from - 1) != run.kind)
    and (run.to == @track.to() or @calls_for(run.to) != run.kind)
}
