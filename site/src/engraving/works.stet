// Engraves the works of every line.
import ../rules/bridge { Bridge }
import ../rules/scene { Plan }
import ../rules/track { Track }
import ../rules/valley { Valley }
import ./masonry
import ./pen { Layer, Pen }

// One pen for each pass, from the back to the front.
data Pens { piers: Pen = Pen(), walls: Pen = Pen(), trim: Pen = Pen() }

pub fn works(plan: Plan) -> List<Layer> {
  var pens = Pens {}
  for line in plan.lines {
    for bridge in line.bridges() { pens.bridge(plan.valley, line.track, bridge) }
  }

  pens.piers.layers() + pens.walls.layers() + pens.trim.layers()
}

fn Pens.bridge(edit self, valley: Valley, track: Track, bridge: Bridge) {
  for post in bridge.piers {
    masonry.pier(edit @piers, valley, track, post)
    masonry.pilaster(edit @trim, valley, track, post)
  }

  for bay in bridge.bays {
    :stone(top, tiers) = bay.form else continue
    masonry.top_arch(edit @walls, track, bay, top)
    for arch in tiers { masonry.lower_arch(edit @walls, track, bay, arch) }
  }
}
