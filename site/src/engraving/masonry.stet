// Piers and arches.
import math { pi }
import ../rules/arch { Arch, pier_reach }
import ../rules/bridge { Bay }
import ../rules/track { Track }
import ../rules/valley { Valley }
import ./deck { band, coping, deck_depth, rail_at, railing }
import ./landscape { lowest_ground }
import ./noise { whole }
import ./pen { Pen, Point, around, centimeters, curve, meters, mix }
import ./walling { wall }

const ring_depth = 0.95

// The works are seen a little from the right, so this much of each shaded flank shows.
const flank_width = 0.95

// The inside curve of an arch.
data Vault { center: Point, reach: F64, rise: F64 }

fn Vault.new(bay: Bay, arch: Arch) -> Vault {
  Vault {
    center: (F64(bay.from + bay.to) / 2.0, meters(arch.springing())),
    reach: meters(arch.opening) / 2.0,
    rise: meters(arch.rise),
  }
}

// `share` goes from 0 on the left to 1 on the right, and `out` is measured into the stone.
fn Vault.point(self, share: F64, out: F64 = 0.0) -> Point {
  around(@center, @reach + out, @rise + out, pi * (1.0 - share))
}

// Half the width of the hole in the wall at a height. Its edge is hidden behind the ring.
fn Vault.gap(self, y: F64) -> F64 {
  (@reach + 0.6) * max(0.0, 1.0 - ((y - @center.1) / (@rise + 0.6)).powi(2)).sqrt()
}

pub fn pier(edit pen: Pen, valley: Valley, track: Track, post: Int) {
  x = F64(post)
  (foot, rail) = (lowest_ground(valley, post - 3, post + 3), rail_at(track, x))
  top = max(foot, rail - deck_depth)
  wall(edit pen, track, foot, top, y => (x - half_pier(rail - y), x + half_pier(rail - y)))
  for side in [-1.0, 1.0] {
    edge = curve(whole((top - foot) / 0.45) + 1, t => {
      y = mix(foot, top, t)
      (x + side * half_pier(rail - y), y)
    })

    pen.line(:outline, [edge[0], edge[edge.size - 1]])
    if side > 0.0 { flank(edit pen, edge) }
  }
}

fn half_pier(depth: F64) -> F64 { meters(pier_reach(centimeters(depth))) }

// The shaded face that lies behind an edge.
fn flank(edit pen: Pen, edge: [Point]) {
  pen.shape(:flank, edge + edge.reversed().map(point => (point.0 + flank_width, point.1)))
  for (x, y) in edge { pen.line(:flank_joint, [(x, y), (x + flank_width, y)]) }
}

// A slim buttress that covers the joint between two bays, from the ground to the deck.
pub fn pilaster(edit pen: Pen, valley: Valley, track: Track, post: Int) {
  x = F64(post)
  (foot, rail) = (lowest_ground(valley, post - 1, post + 1), rail_at(track, x))
  pen.box(:shadow, x, foot, x + 0.8, rail - deck_depth)
  for course in 0..whole((rail - foot) / 1.8) + 2 {
    top = rail + 1.1 - 1.8 * F64(course)
    pen.box(:pilaster, x - 0.42, top - 1.8, x + 0.42, top)
  }

  pen.box(:dressed, x - 0.62, rail + 1.1, x + 0.62, rail + 1.4)
}

pub fn top_arch(edit pen: Pen, track: Track, bay: Bay, arch: Arch) {
  (from, to) = (F64(bay.from), F64(bay.to))
  highest = track.rails[bay.from - track.from..bay.to - track.from].max() else arch.crown
  arched_wall(edit pen, track, bay, arch, meters(highest))
  pen.shape(:shadow, band(track, from, to, -deck_depth - 0.35, -deck_depth))
  coping(edit pen, track, from, to)
  railing(edit pen, track, from, to)
}

pub fn lower_arch(edit pen: Pen, track: Track, bay: Bay, arch: Arch) {
  top = meters(arch.crown) + 1.3
  arched_wall(edit pen, track, bay, arch, top)
  pen.box(:shadow, F64(bay.from), top - 0.35, F64(bay.to), top)
  for column in bay.from..bay.to {
    pen.box(:dressed, F64(column), top, F64(column + 1), top + 0.55)
  }
}

fn arched_wall(edit pen: Pen, track: Track, bay: Bay, arch: Arch, top: F64) {
  vault = Vault(bay, arch)
  (middle, springing) = vault.center
  (left, right) = (F64(bay.from), F64(bay.to))
  shoulder = meters(arch.crown) + 0.6
  wall(edit pen, track, springing, shoulder, y => (left, max(left, middle - vault.gap(y))))
  wall(edit pen, track, springing, shoulder, y => (min(right, middle + vault.gap(y)), right))
  wall(edit pen, track, shoulder, top, _ => (left, right))

  flank(edit pen, curve(arch.stones, t => vault.point(t / 2.0)))
  for number, corners in ring(vault, arch) {
    pen.shape(if number == arch.stones / 2 { :keystone } else { :ring_stone }, corners)
  }

  pen.line(:outline, curve(arch.stones, t => vault.point(t)))
  for side in [-1.0, 1.0] {
    inner = middle + side * (vault.reach - 0.3)
    pen.box(:dressed, inner, springing - 0.5, mix(middle, right, side), springing)
  }
}

// The corners of each stone in an arch. The keystone stands a little proud of the rest.
fn ring(vault: Vault, arch: Arch) -> List<List<Point>> {
  claim result.size == arch.stones and result.size % 2 == 1

  List.filled_by(arch.stones, number => {
    (start, end) = (F64(number) / F64(arch.stones), F64(number + 1) / F64(arch.stones))
    depth = if number == arch.stones / 2 { ring_depth + 0.25 } else { ring_depth }
    [
      vault.point(start),
      vault.point(start, out: depth),
      vault.point(end, out: depth),
      vault.point(end),
    ]
  })
}
