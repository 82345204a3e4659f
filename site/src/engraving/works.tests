import ../rules/presets { Preset }
import ./ink { Ink }

fn count(layers: [Layer], ink: Ink) -> Int {
  layers.filter(layer => layer.ink == ink).sum(layer => layer.path.bytes.count(byte => byte == 'M'))
}

test "the estuary has one girder, and the line through the peaks has two tunnels" {
  (estuary, peaks) = (Works(Preset.estuary.scene().plan()), Works(Preset.peaks.scene().plan()))
  expect (count(estuary.foreground, :girder), count(estuary.buried, :bore)) == (1, 0)
  expect (count(peaks.foreground, :girder), count(peaks.buried, :bore)) == (0, 2)
}
