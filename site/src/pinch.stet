// With a brush in hand, a pinch draws nothing. It lasts until all its fingers have been lifted.
import widgets/toasts
import ./studio

var fingers = Set<Int>()

pub live is_under_way = not @fingers.is_empty()

// A second finger that lands soon enough begins a pinch, which drops the first one's stroke.
pub fn finger_down(finger: Int) {
  if studio.drag is some(first) and first.may_start_a_pinch() {
    @fingers.add(first.pointer)
    studio.abandon_stroke()
    toasts.show("Choose Look to pinch and zoom.")
  }

  if @is_under_way { @fingers.add(finger) }
}

pub fn finger_up(finger: Int) { @fingers.swap_remove(finger) }
