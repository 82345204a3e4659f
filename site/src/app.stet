import ./engraving/landscape { landscape }
import ./engraving/pen { Layer, view_box }
import ./engraving/sky { backdrop }
import ./engraving/works { works }
import ./rules/presets { Preset }

live plan = Preset.gorge.scene().plan()

view Page() {
  <main>
    <svg viewBox={view_box} role="img" aria-label="A valley">
      <Layers layers={backdrop()}/>
      <Layers layers={works(@plan)}/>
      <Layers layers={landscape(@plan.valley)}/>
    </svg>
  </main>
}

view Layers(layers: [Layer]) {
  for i, layer in layers key i {
    <path
      class="ink-{layer.ink.name}"
      d={layer.path}
      fill={layer.ink.fill}
      stroke={layer.ink.stroke}
      stroke-width={layer.ink.width}
    />
  }
}
