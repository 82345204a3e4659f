// The clear sheet on top of the plate, which turns a pointer or the keyboard into strokes.
import ./engraving/pen { view_box }
import ./rules/grid { Spot, columns, meter, nearest_column, sky_height }
import ./rules/track { Track }
import ./studio { keyboard }

// The brush keeps this far from the top and the bottom, so that a tram stays in the picture.
const top_margin = 7 * meter
const bottom_margin = 2 * meter

// `on.aim` tells where the keyboard's brush is, whenever that needs to be seen.
pub view Surface(on.aim: Spot) {
  var nib = Spot { column: 20, height: 100 * meter }

  fn steer(event: KeyEvent) {
    if studio.brush is none or event.ctrl or event.alt or event.meta { return }
    (across, up) = if event.shift { (1, meter / 4) } else { (5, 2 * meter) }
    match event.key {
      "ArrowLeft" => @nib = within_reach(@nib.column - across, @nib.height)
      "ArrowRight" => @nib = within_reach(@nib.column + across, @nib.height)
      "ArrowUp" => @nib = within_reach(@nib.column, @nib.height + up)
      "ArrowDown" => @nib = within_reach(@nib.column, @nib.height - up)
      " " if event.repeat => {}
      " " if studio.gesture is none => studio.begin_stroke(keyboard, @nib)
      " " => studio.finish_stroke(keyboard)
      else => return
    }

    studio.extend_stroke(keyboard, @nib)
    on.aim(@nib)
    event.prevent_default()
    event.stop_propagation()
  }

  <svg
    class="surface"
    class.drawing={studio.brush is not none}
    viewBox={view_box}
    role="application"
    aria-label="The plate. The arrow keys move the brush, finely with Shift, and Space lowers or lifts it."
    tabindex="0"
    on.pointerdown={press(event)}
    on.pointermove={studio.extend_stroke(event.id, spot_under(event))}
    on.pointerup={studio.finish_stroke(event.id)}
    on.pointercancel={lose(event.id)}
    on.keydown={steer(event)}
    on.keyup={if event.key == "Tab" and studio.brush is not none { on.aim(@nib) }}
    on.blur={lose(keyboard)}
  >
    for i, track in studio.tracks_in_hand key i { <Highlight track={track}/> }
    if studio.gesture is some(gesture) {
      <polyline class="pencil" points={gesture.stroke.spots.map(coordinates).join(" ")}/>
    }
    <circle class="nib" r="130" transform="translate({coordinates(@nib)})"/>
  </svg>
}

view Highlight(track: Track) {
  spots = List.filled_by(track.rails.size, at => Spot {
    column: track.from + at,
    height: track.rails[at],
  })

  <polyline class="highlight" points={spots.map(coordinates).join(" ")}/>
}

fn press(event: PointerEvent) {
  if studio.brush is none or event.button != 0 { return }

  // The zooming frame would otherwise take this as the start of a drag.
  event.stop_propagation()
  lose(keyboard)
  studio.begin_stroke(event.id, spot_under(event))
}

fn lose(pointer: Int) {
  if studio.gesture?.pointer == pointer { studio.abandon_stroke() }
}

fn spot_under(event: PointerEvent) -> Spot {
  column = event.x / event.width * F64(columns)
  height = (1.0 - event.y / event.height) * F64(sky_height)
  within_reach(column.to_int_clamped(), height.round().to_int_clamped())
}

fn within_reach(column: Int, height: Int) -> Spot {
  Spot {
    column: nearest_column(column),
    height: height.clamp(bottom_margin, sky_height - top_margin),
  }
}

fn coordinates(spot: Spot) -> Text {
  "{spot.column * meter + meter / 2} {sky_height - spot.height}"
}
