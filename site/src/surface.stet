// The clear sheet on top of the plate, which hears the pointer and the keyboard's brush.
import ./engraving/pen { view_box }
import ./nib
import ./pencil { Guides }
import ./pointer
import ./studio

pub view Surface() {
  <svg
    class="surface"
    class.drawing={studio.brush is not none}
    viewBox={view_box}
    role="application"
    aria-label="The plate. The arrow keys move the brush, finely with Shift, and Space lowers or lifts it."
    tabindex="0"
    on.pointerdown={pointer.press(event)}
    on.pointermove={pointer.follow(event)}
    on.pointerup={pointer.lift(event.id)}
    on.pointercancel={pointer.lose(event.id)}
    on.keydown={nib.steer(event)}
    on.keyup={if event.key == "Tab" { nib.show() }}
    on.blur={nib.abandon_stroke()}
  >
    <Guides/>
  </svg>
}
