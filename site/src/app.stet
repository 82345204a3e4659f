import ./engraving/landscape { landscape }
import ./engraving/pen { Layer, view_box }
import ./engraving/sky { backdrop }
import ./engraving/works { Works }
import ./rules/presets { Preset }

live plan = Preset.gorge.scene().plan()
live engraved = Works(@plan)

view Page() {
  <main>
    <svg viewBox={view_box} role="img" aria-label="A valley">
      <Layers layers={backdrop()}/>
      <Layers layers={@engraved.standing}/>
      <Layers layers={landscape(@plan.valley)}/>
      <Layers layers={@engraved.buried}/>
      <Layers layers={@engraved.foreground}/>
    </svg>
  </main>
}

view Layers(layers: [Layer]) {
  for i, layer in layers key i {
    <path
      class="ink-{layer.ink.name}"
      d={layer.path}
      fill={layer.ink.fill}
      stroke={layer.ink.stroke}
      stroke-width={layer.ink.width}
    />
  }
}
