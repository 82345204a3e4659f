// The clear sheet on top of the plate, which hears the pointer and the keyboard's brush.
import ./engraving/pen { view_box }
import ./nib
import ./pencil { Guides }
import ./pointer
import ./rules/grid { Spot }
import ./studio

// `on.aim` tells where the keyboard's brush is, whenever that needs to be seen.
pub view Surface(on.aim: Spot) {
  <svg
    class="surface"
    class.drawing={studio.brush is not none}
    viewBox={view_box}
    role="application"
    aria-label="The plate. The arrow keys move the brush, finely with Shift, and Space lowers or lifts it."
    tabindex="0"
    on.pointerdown={pointer.press(event)}
    on.pointermove={pointer.follow(event)}
    on.pointerup={pointer.lift(event.id)}
    on.pointercancel={pointer.lose(event.id)}
    on.keydown={if nib.steer(event) { on.aim(nib.spot) }}
    on.keyup={if event.key == "Tab" and studio.brush is not none { on.aim(nib.spot) }}
    on.blur={nib.abandon_stroke()}
  >
    <Guides/>
  </svg>
}
