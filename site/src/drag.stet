// One pointer's way across the plate, from its press until it's lifted.
import page { Rect }
import ./measuring { Pixel, frame_on, plate_box, position }
import ./rules/frame { Frame, Position }
import ./rules/grid { Spot }
import ./rules/scene { Brush }
import ./rules/stroke { Stroke }

// A finger that has been this many pixels from where it landed is drawing, and not starting a
// pinch.
const pinch_slack = 20.0

// The plate can't move during a drag, so its box in the window and its frame are measured just
// once.
pub type Drag {
  pub readonly pointer: Int,
  plate: Rect,
  frame: Frame,
  last: Position,
  landing: Pixel?,  // Where a finger landed, for as long as it may be starting a pinch.
}

pub fn Drag.new(press: PointerEvent) -> Drag {
  plate = plate_box()
  pixel = (press.client_x, press.client_y)
  Drag {
    pointer: press.id,
    plate,
    frame: frame_on(plate),
    last: position(plate, pixel),
    landing: if press.touch { some(pixel) } else { none },
  }
}

// The nearest spot to the pointer that the brush can reach.
pub fn Drag.spot(self, brush: Brush) -> Spot { @frame.spot(brush, @last) }

pub fn Drag.may_start_a_pinch(self) -> Bool { @landing is not none }

// Adds what the brush draws on the way there to its stroke.
pub fn Drag.move_to(edit self, pixel: Pixel, brush: Brush, edit stroke: Stroke) {
  next = position(@plate, pixel)
  @frame.trace(edit stroke, brush, @last, next)
  @last = next
  if @landing is some((x, y)) and (pixel.0 - x).hypot(pixel.1 - y) >= pinch_slack {
    @landing = none
  }
}
