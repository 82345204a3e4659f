// Finds the plate and its frame in the window, and where a pixel is on the plate.
import page { Rect }
import ./rules/frame { Frame, Position }
import ./rules/grid { columns, meter, nearest_height, sky_height }

// Across and down from the window's top left corner.
pub type Pixel = (F64, F64)

pub fn plate_box() -> Rect { box_of(".surface") }

pub fn frame_on(plate: Rect) -> Frame {
  opening = box_of(".zoomable-frame")
  top_left = position(plate, (opening.x, opening.y))
  bottom_right = position(plate, (opening.x + opening.width, opening.y + opening.height))
  Frame {
    left: max(top_left.x, 0),
    right: min(bottom_right.x, columns * meter) - 1,
    bottom: nearest_height(bottom_right.y),
    top: nearest_height(top_left.y),
  }
}

pub fn position(plate: Rect, pixel: Pixel) -> Position {
  along = (pixel.0 - plate.x) / plate.width * F64(columns * meter)
  up = (1.0 - (pixel.1 - plate.y) / plate.height) * F64(sky_height)
  Position { x: along.round().to_int_clamped(), y: up.round().to_int_clamped() }
}

fn box_of(selector: Str) -> Rect { page.rect(selector) else panic("the plate is on the page") }
