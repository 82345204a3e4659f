// A track with all the works that carry it. This is what the page draws.
import ./bridge { Bridge }
import ./grid { columns, meter }
import ./runs { Run }
import ./site { Kind, Site }
import ./track { Track }
import ./valley { Valley }

pub type Work = tunnel | embankment | span(Bridge)

pub data Stretch { from: Int, to: Int, work: Work }

pub data Line { track: Track, stretches: List<Stretch> }

// Every meter of the track is in exactly one stretch, and each stretch suits its place. They go
// from left to right, and neighbors differ in kind, so a span ends only at the land or with its
// track.
pub spec fn Line.is_sound(self, site: Site) -> Bool {
  @track == site.track
    and every column in @track.from..@track.to() {
      @stretches.count(stretch => stretch.from <= column < stretch.to) == 1
    }
    and every stretch in @stretches { stretch.is_sound(site) }
    and every i in 1..@stretches.size {
      (left, right) = (@stretches[i - 1], @stretches[i])
      left.to == right.from and left.work.kind() != right.work.kind()
    }
}

spec fn Stretch.is_sound(self, site: Site) -> Bool {
  site.is_stretch(Run { from: @from, to: @to, kind: @work.kind() })
    and if @work is :span(bridge) { bridge.is_sound(site, @from, @to) }
}

spec fn Work.kind(self) -> Kind {
  match self {
    :tunnel => :tunnel
    :embankment => :embankment
    :span(_) => :span
  }
}

// Unless a lower tram's way is all underground in this column, there's no embankment in the column,
// no pier within 3 m of it, and no arch over it that springs from inside that way.
pub spec fn Line.keeps_clear_of(self, lower: Track, column: Int, valley: Valley) -> Bool {
  require 0 <= column < columns

  roof = lower.rail(column) + 6 * meter
  roof <= valley.ground[column] or every stretch in @stretches {
    match stretch.work {
      :tunnel => true
      :embankment => not (stretch.from <= column < stretch.to)
      :span(bridge) => bridge.stays_above(roof, column)
    }
  }
}

// `lower` is the place in the network of a track that's under this line, in this column.
pub proof fn sound_line_keeps_clear(line: Line, site: Site, lower: Int, column: Int) {
  require line.is_sound(site) and 0 <= column < columns and 0 <= lower < site.network.size

  spec other = site.network[lower]

  require other.crosses(column) and other.rail(column) <= site.track.rail(column)
  require other.rail(column) < site.track.rail(column) or lower < site.place

  claim line.keeps_clear_of(other, column, site.valley)
}

pub fn Line.new(site: Site) -> Line {
  claim result.is_sound(site)

  Line { track: site.track, stretches: site.stretches().map(run => Stretch(site, run)) }
}

fn Stretch.new(site: Site, run: Run<Kind>) -> Stretch {
  proved require site.is_stretch(run)
  claim result.from == run.from and result.to == run.to and result.work.kind() == run.kind
  claim result.is_sound(site)

  work: Work = match run.kind {
    :tunnel => :tunnel
    :embankment => :embankment
    :span => :span(Bridge(site, run.from, run.to))
  }

  Stretch { from: run.from, to: run.to, work }
}

pub fn Line.bridges(self) -> List<Bridge> {
  @stretches.filter_map(stretch => if stretch.work is :span(bridge) { bridge } else { none })
}

pub fn Line.is_underground(self, column: Int) -> Bool {
  @stretches.any(stretch => stretch.work is :tunnel and stretch.from <= column < stretch.to)
}
