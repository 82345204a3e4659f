import random
import ../readback { edges, marks_in, rings }
import ../rules/grid { Spot }
import ../rules/line { Line }
import ../rules/presets { Preset }
import ../rules/scene { Brush, Refusal }
import ../rules/sites { rough_site, shared_site, tight_site }
import ../rules/sketches { sketch }
import ../rules/stroke { Stroke }
import ./noise { whole }
import ./pen { meters }
import ./picture { drawn, marks_on }
import ./print { print }

test "the estuary has one girder, and the line through the peaks has two tunnels" {
  (estuary, peaks) = (Works(Preset.estuary.scene().plan()), Works(Preset.peaks.scene().plan()))
  expect (marks_on(estuary.foreground, :girder).size, marks_on(estuary.buried, :bore).size)
    == (1, 0)
  expect (marks_on(peaks.foreground, :girder).size, marks_on(peaks.buried, :bore).size) == (0, 2)
}

test "any scribbles can be engraved, and each arch has the shape and the stones that were planned" {
  set_time_limit(120s)
  plan = scribbled(each(0..40))
  standing = Works(plan).standing
  bays = plan.lines.flat_map(line => line.bridges()).flat_map(bridge => bridge.bays)
  var engraved = rings(marks_on(standing, :keystone), marks_on(standing, :ring_stone))
  expect engraved.size == bays.sum(bay => bay.arches().size)
  for bay in bays {
    for arch in bay.arches() {
      ring = engraved.remove(0)
      expect ring.is_balanced() and ring.left.size + 1 + ring.right.size == arch.stones

      // A path is rounded to the centimeter.
      (left, right) = ring.feet()
      expect (left.0 + right.0).is_near(F64(bay.from + bay.to), 0.015)
      expect (right.0 - left.0).is_near(meters(arch.opening), 0.015)
      expect left.1.is_near(meters(arch.crown - arch.rise), 0.005)
      expect ring.keystone.bottom - 0.005 <= meters(arch.crown) < ring.keystone.top
    }
  }

  expect print(plan, 5.0).contains("</svg>")
}

test "each tunnel, embankment, girder, balloon and pier is engraved where it was planned" {
  plan = scribbled(each(0..40))
  built = Works(plan)
  stretches = plan.lines.flat_map(line => line.stretches)
  tunnels = stretches.filter(stretch => stretch.work is :tunnel)
  banks = stretches.filter(stretch => stretch.work is :embankment)
  expect edges(marks_on(built.buried, :bore))
    == tunnels.map(tunnel => (F64(tunnel.from), F64(tunnel.to)))
  expect edges(marks_on(built.standing, :bank)) == banks.map(bank => (F64(bank.from), F64(bank.to)))

  bridges = plan.lines.flat_map(line => line.bridges())
  girders = bridges.flat_map(bridge => bridge.bays).filter(bay => bay.form is :girder)
  balloons = bridges.flat_map(bridge => bridge.balloons)
  expect edges(marks_on(built.foreground, :girder))
    == girders.map(bay => (F64(bay.from), F64(bay.to)))
  expect edges(marks_on(built.foreground + built.above_mist, :tether)).sorted()
    == balloons.sorted().map(post => (F64(post), F64(post)))

  piers = bridges.flat_map(bridge => bridge.piers).map(post => F64(post))
  pilasters = marks_on(built.standing, :pilaster).map(mark => mark.middle().round())
  expect piers.all(x => pilasters.has(x)) and pilasters.all(x => piers.has(x))
}

// The proofs stop at the plan, where a pier is only a post. This looks at the marks themselves, in
// every ink.
test "no stone is engraved in the water or in a lower tram's way" {
  set_time_limit(120s)
  seed = each(0..200)
  site = each(rough_site(seed), tight_site(seed), shared_site(seed))
  for layer in Works(Plan { valley: site.valley, lines: [Line(site)] }).standing {
    for (x, y) in marks_in(layer.path).flat_map(mark => mark.corners) {
      // A corner that's on a post only touches the columns beside it.
      if x <= 0.0 or x >= 240.0 or x == x.floor() { continue }
      column = whole(x)
      ground = meters(site.valley.ground[column])
      expect y > ground or not site.valley.wet[column]
      for place, other in site.network {
        if y < ground or not other.crosses(column) { continue }
        rail = other.rail(column)
        is_lower = (rail, place) < (site.track.rail(column), site.place)
        expect not is_lower or y <= meters(rail) or y >= meters(rail + 600)
      }
    }
  }
}

test "a low arch keeps its feet out of the stream that it crosses" {
  plan = drawn([(:river, [(100, 14), (107, 14)]), (:track, [(80, 18), (129, 18)])])
  (standing, water) = (Works(plan).standing, 13.5)
  expect marks_on(standing, :keystone).size == 1
  for stone in marks_on(standing, :ring_stone) + marks_on(standing, :dressed) {
    expect stone.bottom > water
  }
}

test "of two girders at one height, the earlier gives up its bow to the later" {
  var scene = Preset.blank.scene()
  sketch(edit scene, :river, [(60, 14), (159, 14)])
  for _ in 0..2 { sketch(edit scene, :track, [(70, 40), (149, 40)]) }
  chords = marks_on(Works(scene.plan()).foreground, :chord)
  expect chords.map(chord => chord.top.round()) == [45.0, 52.0]
}

fn scribbled(seed: Int) -> Plan {
  var rng = random.new(seed), scene = Preset.peaks.scene()
  for _ in 0..10 {
    var stroke = Stroke(anywhere(edit rng))
    for _ in 0..=rng.below(3) { stroke.extend_to(anywhere(edit rng)) }
    scene.paint(Brush.all[rng.below(3)], stroke) catch Refusal(_) { continue }
  }

  scene.plan()
}

fn anywhere(edit rng: random.Rng) -> Spot {
  Spot { column: rng.below(240), height: rng.below(13501) }
}
