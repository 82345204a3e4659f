// The tool in hand, and the stroke that's under way.
import ./rules/frame { Frame, Position }
import ./rules/grid { Spot }
import ./rules/scene { Brush }
import ./rules/stroke { Stroke }
import ./traffic

// No real pointer has this id.
pub const keyboard = -2

// `pointer` says whose stroke it is, so that a second finger can't bend it or end it.
pub data Gesture { pointer: Int, brush: Brush, stroke: Stroke }

// With no brush, dragging moves the view.
pub var brush: Brush? = Brush.track
pub var gesture: Gesture? = none
pub var is_riding = false
pub live is_dragging = @gesture is some(held) and held.pointer != keyboard

// Engraving the plate takes longer than a frame. So the pencil line follows every move, and the
// engraving catches up with it after a pause, which leaves time to hear the pointer.
pub var engraved_gesture: Gesture? = none

task follow_the_brush {
  run while @gesture is not none

  loop {
    await sleep(40ms)
    @engraved_gesture = @gesture
  }
}

pub fn pick_up(chosen: Brush?) {
  abandon_stroke()
  @brush = chosen
  @is_riding = false
}

pub fn ride_along() {
  pick_up(none)
  @is_riding = true
  if not traffic.is_running { traffic.start_or_stop() }
}

pub fn begin_stroke(pointer: Int, spot: Spot) {
  if @gesture is some(held) and held.pointer != pointer { return }
  @gesture = @brush.map(chosen => Gesture { pointer, brush: chosen, stroke: Stroke(spot) })
}

pub fn extend_stroke(pointer: Int, spot: Spot) {
  if @gesture?.pointer != pointer { return }
  if edit @gesture is some(held) { held.stroke.extend_to(spot) }
}

pub fn drag_stroke(pointer: Int, frame: Frame, from: Position, to: Position) {
  if @gesture?.pointer != pointer { return }
  if edit @gesture is some(held) { frame.trace(edit held.stroke, held.brush, from, to) }
}

pub fn abandon_stroke() {
  @gesture = none
  @engraved_gesture = none
}
