// Zooms in on the plate, either by hand or by following the highest-numbered line's tram.
import extra/zoomable { Zoom, Zoomable }
import ./changes
import ./engraving/tram { placement }
import ./preview
import ./rules/grid { Spot, columns, meter, sky_height }
import ./studio
import ./traffic

const riding_scale = 3.0

// The tram sits above the middle of the view, to show the arches under it.
const look_down = 7 * meter

pub var zoom = Zoom.new()

pub fn return_to(earlier: Zoom) { @zoom = earlier }

task end_a_ride_with_no_tram {
  run while studio.is_riding and changes.finished.tracks.is_empty()

  studio.pick_up(:track)
}

task follow_the_tram {
  run while studio.is_riding

  @zoom = Zoom.new(scale: riding_scale)
  while @zoom.scale > 1.0 {
    line = preview.plan.lines.last() else return
    tram_at = placement(line.track, traffic.seconds)
    look_at(F64(tram_at.x) / F64(columns * meter), F64(tram_at.y + look_down) / F64(sky_height))
    _ = await Window.next_frame()
  }

  // Zooming all the way out ends the ride.
  studio.pick_up(:track)
}

task step_off {
  run while not studio.is_riding

  @zoom = Zoom.new()
}

// Moves the view just far enough to have this spot in the middle four fifths of it.
pub fn bring_into_view(spot: Spot) {
  (x, y) = (F64(spot.column) / F64(columns), 1.0 - F64(spot.height) / F64(sky_height))
  slack = 0.4 / @zoom.scale
  look_at(@zoom.x.clamp(x - slack, x + slack), @zoom.y.clamp(y - slack, y + slack))
}

// The point is given in shares of the plate, from its top left. The view stops at the plate's edge.
fn look_at(x: F64, y: F64) {
  margin = 0.5 / @zoom.scale
  @zoom =
    Zoom.new(scale: @zoom.scale, x: x.clamp(margin, 1.0 - margin), y: y.clamp(margin, 1.0 - margin))
}

pub view Spyglass(children: view()) {
  <Zoomable label="The valley" zoom={edit @zoom} most={6.0}>children()</Zoomable>
}
