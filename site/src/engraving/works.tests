import random
import ../rules/grid { Spot }
import ../rules/scene { Brush, Refusal }
import ../rules/stroke { Stroke }
import ./print { print }
import ../rules/presets { Preset }
import ./ink { Ink }

fn count(layers: [Layer], ink: Ink) -> Int {
  layers.filter(layer => layer.ink == ink).sum(layer => layer.path.bytes.count(byte => byte == 'M'))
}

test "the estuary has one girder, and the line through the peaks has two tunnels" {
  (estuary, peaks) = (Works(Preset.estuary.scene().plan()), Works(Preset.peaks.scene().plan()))
  expect (count(estuary.foreground, :girder), count(estuary.buried, :bore)) == (1, 0)
  expect (count(peaks.foreground, :girder), count(peaks.buried, :bore)) == (0, 2)
}

test "any scribbles can be engraved, with a keystone for each arch that was planned" {
  set_time_limit(120s)
  var rng = random.new(each(0..40)), scene = Preset.peaks.scene()
  for _ in 0..10 {
    var stroke = Stroke(anywhere(edit rng))
    for _ in 0..=rng.below(3) { stroke.extend_to(anywhere(edit rng)) }
    scene.paint(Brush.all[rng.below(3)], stroke) catch Refusal(_) { continue }
  }

  plan = scene.plan()
  bays = plan.lines.flat_map(line => line.bridges()).flat_map(bridge => bridge.bays)
  expect count(Works(plan).standing, :keystone) == bays.sum(bay => bay.arches().size)
  expect print(plan, 5.0).contains("</svg>")
}

fn anywhere(edit rng: random.Rng) -> Spot {
  Spot { column: rng.below(240), height: rng.below(13501) }
}
