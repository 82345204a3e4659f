// The picture, and the surface that the brush touches.
import ./engraving/landscape { landscape }
import ./engraving/pen { Layer, Pen, meters, view_box }
import ./engraving/sky { backdrop, valley_mist }
import ./engraving/tram
import ./engraving/works { Works }
import ./rules/grid { Spot, columns, meter, sky_height }
import ./rules/line { Line }
import ./studio
import ./traffic

// The brush keeps this far from the top and the bottom, so that a tram stays in the picture.
const top_margin = 7 * meter
const bottom_margin = 2 * meter

// Going through `valley` keeps the ground from being engraved again while a track is drawn.
live valley = studio.plan.valley
live ground = landscape(@valley)
live built = Works(studio.plan)
live car = tram.car()
live mist = valley_mist() + studio.plan.lines.flat_map(line => tram.mist(line))

// Each sheet is an <svg> of its own, so that the browser repaints only the ones that change.
pub view Plate() {
  <div class="plate" class.still={not traffic.is_running}>
    <Sheet><Layers layers={backdrop()}/></Sheet>
    <Sheet><Layers layers={@built.standing}/></Sheet>
    <Sheet><Layers layers={@ground}/></Sheet>
    <Sheet><Layers layers={@built.buried}/></Sheet>
    <Sheet>
      for i, line in studio.plan.lines key i { <Tram line={line}/> }
    </Sheet>
    <Sheet><Layers layers={@built.foreground}/></Sheet>
    <div class="mist" class.thin={studio.gesture is not none}>
      <Sheet><Layers layers={@mist}/></Sheet>
    </div>
    <Surface/>
  </div>
}

view Sheet(children: view()) {
  <svg class="sheet" viewBox={view_box} stroke-linejoin="round" aria-hidden="true">children()</svg>
}

view Layers(layers: [Layer]) {
  for i, layer in layers key i {
    <path
      class="ink-{layer.ink.name}"
      d={layer.path}
      fill={layer.ink.fill}
      stroke={layer.ink.stroke}
      stroke-width={layer.ink.width}
    />
  }
}

view Tram(line: Line) {
  for i, puff in tram.steam(line, traffic.seconds) key i {
    <circle class="steam" cx={puff.x} cy={puff.y} r={puff.radius} opacity={puff.opacity}/>
  }
  <g class="tram" transform={tram.placement(line.track, traffic.seconds).transform()}>
    <Layers layers={@car}/>
  </g>
}

view Surface() {
  <svg
    class="surface"
    class.drawing={studio.brush is not none}
    viewBox={view_box}
    role="img"
    aria-label="The plate"
    on.pointerdown={press(event)}
    on.pointermove={studio.extend_stroke(event.id, spot_under(event))}
    on.pointerup={studio.finish_stroke(event.id)}
    on.pointercancel={studio.abandon_stroke()}
  >
    if studio.gesture is some(gesture) { <Layers layers={pencil_line(gesture.stroke.spots)}/> }
  </svg>
}

fn press(event: PointerEvent) {
  if studio.brush is none or event.button != 0 { return }

  // The zooming frame would otherwise take this as the start of a drag.
  event.stop_propagation()
  studio.begin_stroke(event.id, spot_under(event))
}

fn spot_under(event: PointerEvent) -> Spot {
  column = (event.x / event.width * F64(columns)).to_int_clamped(0, columns - 1)
  height = ((1.0 - event.y / event.height) * F64(sky_height)).round()
  Spot { column, height: height.to_int_clamped(bottom_margin, sky_height - top_margin) }
}

fn pencil_line(spots: [Spot]) -> List<Layer> {
  var pencil = Pen()
  pencil.line(:pencil, spots.map(spot => (F64(spot.column) + 0.5, meters(spot.height))))
  pencil.layers()
}
