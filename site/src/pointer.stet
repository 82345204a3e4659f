// Drawing with a mouse, a pen or a finger.
import browser
import ./changes
import ./drag { Drag }
import ./measuring { Pixel }
import ./nib
import ./pinch
import ./studio

pub fn press(event: PointerEvent) {
  if studio.brush is none or event.button != 0 { return }

  // The zooming frame would otherwise take this as the start of a drag.
  event.stop_propagation()
  nib.abandon_stroke()
  if event.touch {
    pinch.finger_down(event.id)
    if pinch.is_under_way { return }
  }

  if not studio.is_dragging or holds_the_brush(event.id) { studio.begin_drag(Drag(event)) }
}

pub fn follow(event: PointerEvent) {
  if not holds_the_brush(event.id) { return }
  for pixel in moves_in(event) { studio.drag_to(pixel) }
}

pub fn lift(pointer: Int) {
  pinch.finger_up(pointer)
  if holds_the_brush(pointer) { changes.make(:finish_stroke) }
}

pub fn lose(pointer: Int) {
  pinch.finger_up(pointer)
  if holds_the_brush(pointer) { studio.abandon_stroke() }
}

// No other pointer can bend the stroke or end it.
fn holds_the_brush(pointer: Int) -> Bool { studio.drag?.pointer == pointer }

// A busy page hears several moves as one, which could cut across a corner that the pointer went
// round.
fn moves_in(event: PointerEvent) -> List<Pixel> {
  var moves = List<Pixel>()
  if browser.event_of(event.handle)?.as<browser.PointerEvent>() is some(heard)
      and heard.supports("getCoalescedEvents") {
    moves = heard.get_coalesced_events().map(move => (move.client_x, move.client_y))
  }

  moves + [(event.client_x, event.client_y)]
}
