// The tool in hand, and the stroke that's under way.
import ./drag { Drag }
import ./measuring { Pixel }
import ./rules/grid { Spot }
import ./rules/scene { Brush }
import ./rules/stroke { Stroke }
import ./traffic

pub data Gesture { brush: Brush, stroke: Stroke }

// A brush that's down, and the drag that holds it. With no drag, it's the keyboard's.
data Grip { gesture: Gesture, drag: Drag? }

// With no brush, dragging moves the view.
pub var brush: Brush? = Brush.track
pub var is_riding = false

var grip: Grip? = none
pub live gesture = @grip?.gesture
pub live drag = @grip?.drag
pub live is_brush_down = @grip is not none
pub live is_dragging = @drag is not none

// Engraving the plate takes longer than a frame. So the pencil line follows every move, and the
// engraving catches up with it after a pause, which leaves time to hear the pointer.
pub var engraved_gesture: Gesture? = none

task follow_the_brush {
  run while @is_brush_down

  loop {
    await sleep(40ms)
    @engraved_gesture = @gesture
  }
}

pub fn pick_up(chosen: Brush?) {
  abandon_stroke()
  @brush = chosen
  @is_riding = false
}

pub fn ride_along() {
  pick_up(none)
  @is_riding = true
  if not traffic.is_running { traffic.start_or_stop() }
}

pub fn begin_stroke(spot: Spot) {
  chosen = @brush else return
  @grip = Grip { gesture: Gesture { brush: chosen, stroke: Stroke(spot) }, drag: none }
}

pub fn extend_stroke(spot: Spot) {
  if edit @grip is some(held) { held.gesture.stroke.extend_to(spot) }
}

pub fn begin_drag(take drag: Drag) {
  chosen = @brush else return
  @grip = Grip { gesture: Gesture { brush: chosen, stroke: Stroke(drag.spot(chosen)) }, drag }
}

pub fn drag_to(pixel: Pixel) {
  if edit @grip is some(held) and edit held.drag is some(drag) {
    drag.move_to(pixel, held.gesture.brush, edit held.gesture.stroke)
  }
}

pub fn abandon_stroke() {
  @grip = none
  @engraved_gesture = none
}
