// Engraves the works of every line.
import ../rules/bridge { Bridge }
import ../rules/line { Stretch }
import ../rules/scene { Plan }
import ../rules/track { Track }
import ../rules/tunnel { mouths }
import ../rules/valley { Valley }
import ./earthworks
import ./ironwork
import ./masonry
import ./mounds
import ./pen { Layer, Pen }

// sheets.stet puts the ground, the trams and the mist between these.
pub data Works {
  mounds: List<Layer>,
  standing: List<Layer>,
  buried: List<Layer>,
  foreground: List<Layer>,
  above_mist: List<Layer>,
}

// One pen for each pass, from the back to the front.
data Pens {
  mounds: Pen = Pen(),
  piers: Pen = Pen(),
  walls: Pen = Pen(),
  trim: Pen = Pen(),
  buried: Pen = Pen(),
  foreground: Pen = Pen(),
  above_mist: Pen = Pen(),
}

pub fn Works.new(plan: Plan) -> Works {
  var pens = Pens {}
  for place, line in plan.lines {
    for stretch in line.stretches {
      match stretch.work {
        :tunnel => pens.tunnel(plan.valley, line.track, stretch)
        :embankment => earthworks.embankment(edit pens.piers, plan.valley, line.track, stretch)
        :span(bridge) => pens.bridge(plan, place, bridge)
      }
    }
  }

  Works {
    mounds: pens.mounds.layers(),
    standing: pens.piers.layers() + pens.walls.layers() + pens.trim.layers(),
    buried: pens.buried.layers(),
    foreground: pens.foreground.layers(),
    above_mist: pens.above_mist.layers(),
  }
}

fn Pens.tunnel(edit self, valley: Valley, track: Track, stretch: Stretch) {
  mounds.cover(edit @mounds, valley, track, stretch)
  earthworks.tunnel(edit @buried, valley, track, stretch)
  for mouth in mouths(valley, track, stretch) { earthworks.mouth(edit @above_mist, track, mouth) }
}

fn Pens.bridge(edit self, plan: Plan, place: Int, bridge: Bridge) {
  network = plan.lines.map(line => line.track)
  track = network[place]
  for post in bridge.piers {
    masonry.pier(edit @piers, plan.valley, track, post)
    masonry.pilaster(edit @trim, plan.valley, track, post)
  }

  for post in bridge.balloons {
    // A reduced balloon may be low enough, or small enough, to be lost in its line's mist.
    balloon = ironwork.Balloon(track, post)
    edit pen = if balloon.is_reduced() { @above_mist } else { @foreground }
    balloon.engrave(edit pen)
  }

  for bay in bridge.bays {
    match bay.form {
      :girder => ironwork.girder(edit @foreground, network, place, bay)
      :stone(top, tiers) => {
        masonry.top_arch(edit @walls, track, bay, top)
        for arch in tiers { masonry.lower_arch(edit @walls, track, bay, arch) }
      }
    }
  }
}
