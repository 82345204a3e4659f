// The picture, as a stack of sheets from the back to the front.
import ./engraving/landscape { landscape }
import ./engraving/pen { Layer, view_box }
import ./engraving/sky { backdrop, valley_mist }
import ./engraving/tram
import ./engraving/works { Works }
import ./rules/grid { Spot }
import ./rules/line { Line }
import ./studio
import ./surface { Surface }
import ./traffic

// Going through `valley` keeps the ground from being engraved again while a track is drawn.
live valley = studio.plan.valley
live ground = landscape(@valley)
live built = Works(studio.plan)
live car = tram.car()
live mist = valley_mist() + studio.plan.lines.flat_map(line => tram.mist(line))

// Each sheet is an <svg> of its own, so that the browser repaints only the ones that change.
pub view Plate(on.aim: Spot) {
  <div class="plate" class.still={not traffic.is_running}>
    <Sheet><Layers layers={backdrop()}/></Sheet>
    <Sheet>
      <Layers layers={@built.mounds}/>
      <Layers layers={@built.standing}/>
    </Sheet>
    <Sheet><Layers layers={@ground}/></Sheet>
    <Sheet><Layers layers={@built.buried}/></Sheet>
    <Sheet>
      for i, line in studio.plan.lines key i { <Tram line={line}/> }
    </Sheet>
    <Sheet><Layers layers={@built.foreground}/></Sheet>
    <div class="mist" class.thin={studio.gesture is not none}>
      <Sheet><Layers layers={@mist}/></Sheet>
    </div>
    <Sheet><Layers layers={@built.above_mist}/></Sheet>
    <Surface on.aim={on.aim(value)}/>
  </div>
}

view Sheet(children: view()) {
  <svg class="sheet" viewBox={view_box} stroke-linejoin="round" aria-hidden="true">children()</svg>
}

view Layers(layers: [Layer]) {
  for i, layer in layers key i {
    <path
      class="ink-{layer.ink.name}"
      d={layer.path}
      fill={layer.ink.fill}
      stroke={layer.ink.stroke}
      stroke-width={layer.ink.width}
    />
  }
}

view Tram(line: Line) {
  for i, puff in tram.steam(line, traffic.seconds) key i {
    <circle class="steam" cx={puff.x} cy={puff.y} r={puff.radius} opacity={puff.opacity}/>
  }
  <g class="tram" transform={tram.placement(line.track, traffic.seconds).transform()}>
    <Layers layers={@car}/>
  </g>
}
