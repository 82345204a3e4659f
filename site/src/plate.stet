// The picture, as a stack of sheets from the back to the front.
import ./engraving/landscape { landscape }
import ./engraving/pen { Layer, centimeters, coordinates, view_box }
import ./engraving/sheets { sheets }
import ./engraving/signboards { Signboard, board_size, signboards }
import ./engraving/sky { Sky }
import ./engraving/tram
import ./preview
import ./rules/line { Line }
import ./studio
import ./surface { Surface }
import ./traffic

// Going through `valley` keeps the ground from being engraved again while a track is drawn.
live valley = preview.plan.valley
live ground = landscape(@valley)
live sky = Sky()
live stack = sheets(preview.plan, @sky, @ground)
live boards = signboards(preview.plan)
live car = tram.car()

// Each sheet is an <svg> of its own, so that the browser repaints only the ones that change.
pub view Plate() {
  <div class="plate" class.still={not traffic.is_running}>
    for place, sheet in @stack key place {
      match sheet {
        :still(layers) => <Sheet><Layers layers={layers}/></Sheet>
        :trams => <Sheet>
          for i, line in preview.plan.lines key i { <Tram line={line}/> }
        </Sheet>
        :mist(layers) => <div class="mist" class.thin={studio.is_brush_down}>
          <Sheet><Layers layers={layers}/></Sheet>
        </div>
      }
    }
    <Sheet><Signboards boards={@boards}/></Sheet>
    <Surface/>
  </div>
}

view Sheet(children: view()) {
  <svg class="sheet" viewBox={view_box} stroke-linejoin="round" aria-hidden="true">children()</svg>
}

view Layers(layers: [Layer]) {
  for i, layer in layers key i {
    <path
      class="ink-{layer.ink.name}"
      d={layer.path}
      fill={layer.ink.fill}
      stroke={layer.ink.stroke}
      stroke-width={layer.ink.width}
    />
  }
}

view Tram(line: Line) {
  for i, puff in tram.steam(line, traffic.seconds) key i {
    <circle class="steam" cx={puff.x} cy={puff.y} r={puff.radius} opacity={puff.opacity}/>
  }
  <g class="tram" transform={tram.placement(line.track, traffic.seconds).transform()}>
    <Layers layers={@car}/>
  </g>
}

// All the posts come first, so that none crosses another line's number.
view Signboards(boards: [Signboard]) {
  for board in boards key board.number {
    <polyline class="signpost" points="{coordinates(board.foot)} {coordinates(board.middle)}"/>
  }
  for board in boards key board.number {
    <g transform="translate({coordinates(board.middle)})">
      <g class="signboard">
        <Square size={board_size}/>
        <Square size={board_size - 1.6}/>
        <text y="310">"{board.number}"</text>
      </g>
    </g>
  }
}

view Square(size: F64) {
  side = centimeters(size)

  <rect x={-side / 2} y={-side / 2} width={side} height={side}/>
}
