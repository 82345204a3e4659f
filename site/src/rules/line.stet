// A track with all the works that carry it. This is what the page draws.
import ./bridge { Bridge }
import ./grid { meter }
import ./runs { Run }
import ./site { Kind, Site }
import ./track { Track }

pub type Work = tunnel | embankment | span(Bridge)

pub data Stretch { from: Int, to: Int, work: Work }

pub data Line { track: Track, stretches: List<Stretch> }

// Every meter of the track is in exactly one stretch, and each stretch suits its place.
pub spec fn Line.is_sound(self, site: Site) -> Bool {
  @track == site.track
    and every column in @track.from..@track.to() {
      @stretches.count(stretch => stretch.from <= column < stretch.to) == 1
    }
    and every stretch in @stretches { stretch.is_sound(site) }
}

spec fn Stretch.is_sound(self, site: Site) -> Bool {
  site.track.from <= @from < @to <= site.track.to()
    and every column in @from..@to {
      drop = site.track.rail(column) - site.valley.ground[column]
      (@work is :tunnel) == (drop < 0)
        and (@work is :embankment) == (0 <= drop <= 4 * meter and site.is_harmless(column, -1))
    }
    and if @work is :span(bridge) { bridge.is_sound(site, @from, @to) }
}

pub fn Line.new(site: Site) -> Line {
  claim result.is_sound(site)

  Line { track: site.track, stretches: site.stretches().map(run => Stretch(site, run)) }
}

fn Stretch.new(site: Site, run: Run<Kind>) -> Stretch {
  proved require site.track.from <= run.from < run.to <= site.track.to()
  proved require every column in run.from..run.to { site.kind(column) == run.kind }
  claim result.from == run.from and result.to == run.to and result.is_sound(site)

  work: Work = match run.kind {
    :tunnel => :tunnel
    :embankment => :embankment
    :span => :span(Bridge(site, run.from, run.to))
  }

  Stretch { from: run.from, to: run.to, work }
}

pub fn Line.bridges(self) -> List<Bridge> {
  @stretches.filter_map(stretch => if stretch.work is :span(bridge) { bridge } else { none })
}

pub fn Line.is_underground(self, column: Int) -> Bool {
  @stretches.any(stretch => stretch.work is :tunnel and stretch.from <= column < stretch.to)
}
