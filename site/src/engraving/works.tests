import random
import ../readback { Mark, marks_in, rings }
import ../rules/grid { Spot }
import ../rules/scene { Brush, Refusal }
import ../rules/stroke { Stroke }
import ./print { print }
import ../rules/presets { Preset }
import ./ink { Ink }
import ./pen { meters }

fn count(layers: [Layer], ink: Ink) -> Int {
  layers.filter(layer => layer.ink == ink).sum(layer => layer.path.bytes.count(byte => byte == 'M'))
}

test "the estuary has one girder, and the line through the peaks has two tunnels" {
  (estuary, peaks) = (Works(Preset.estuary.scene().plan()), Works(Preset.peaks.scene().plan()))
  expect (count(estuary.foreground, :girder), count(estuary.buried, :bore)) == (1, 0)
  expect (count(peaks.foreground, :girder), count(peaks.buried, :bore)) == (0, 2)
}

fn marks(layers: [Layer], ink: Ink) -> List<Mark> {
  layers.filter(layer => layer.ink == ink).flat_map(layer => marks_in(layer.path))
}

test "any scribbles can be engraved, and each arch has the shape and the stones that were planned" {
  set_time_limit(120s)
  plan = scribbled(each(0..40))
  standing = Works(plan).standing
  bays = plan.lines.flat_map(line => line.bridges()).flat_map(bridge => bridge.bays)
  var drawn = rings(marks(standing, :keystone), marks(standing, :ring_stone))
  expect drawn.size == bays.sum(bay => bay.arches().size)
  for bay in bays {
    for arch in bay.arches() {
      ring = drawn.remove(0)
      expect ring.is_balanced() and ring.left.size + 1 + ring.right.size == arch.stones

      // A path is rounded to the centimeter.
      (left, right) = ring.feet()
      expect (left.0 + right.0).is_near(F64(bay.from + bay.to), 0.015)
      expect (right.0 - left.0).is_near(meters(arch.opening), 0.015)
      expect left.1.is_near(meters(arch.crown - arch.rise), 0.005)
      expect ring.keystone.bottom - 0.005 <= meters(arch.crown) < ring.keystone.top
    }
  }

  expect print(plan, 5.0).contains("</svg>")
}

fn scribbled(seed: Int) -> Plan {
  var rng = random.new(seed), scene = Preset.peaks.scene()
  for _ in 0..10 {
    var stroke = Stroke(anywhere(edit rng))
    for _ in 0..=rng.below(3) { stroke.extend_to(anywhere(edit rng)) }
    scene.paint(Brush.all[rng.below(3)], stroke) catch Refusal(_) { continue }
  }

  scene.plan()
}

fn anywhere(edit rng: random.Rng) -> Spot {
  Spot { column: rng.below(240), height: rng.below(13501) }
}
