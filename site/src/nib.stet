// The keyboard's brush, which the arrows move and Space lowers or lifts.
import ./changes
import ./easel
import ./rules/frame { drawable_height }
import ./rules/grid { Spot, meter, nearest_column }
import ./studio

pub var spot = Spot { column: 20, height: 100 * meter }

live is_down = studio.is_brush_down and not studio.is_dragging

pub fn steer(event: KeyEvent) {
  if studio.brush is none or event.ctrl or event.alt or event.meta { return }
  (across, up) = if event.shift { (1, meter / 4) } else { (5, 2 * meter) }
  match event.key {
    "ArrowLeft" => move_by(-across, 0)
    "ArrowRight" => move_by(across, 0)
    "ArrowUp" => move_by(0, up)
    "ArrowDown" => move_by(0, -up)
    " " => if not event.repeat { lower_or_lift() }
    else => return
  }

  show()
  event.prevent_default()
  event.stop_propagation()
}

// Moves a magnified view to where the brush is.
pub fn show() {
  if studio.brush is not none { easel.keep_in_sight(@spot) }
}

// This leaves a pointer's stroke alone.
pub fn abandon_stroke() {
  if @is_down { studio.abandon_stroke() }
}

fn move_by(across: Int, up: Int) {
  @spot = Spot {
    column: nearest_column(@spot.column + across),
    height: drawable_height(@spot.height + up),
  }

  if @is_down { studio.extend_stroke(@spot) }
}

fn lower_or_lift() {
  if studio.is_dragging { return }
  if @is_down { changes.make(:finish_stroke) } else { studio.begin_stroke(@spot) }
}
