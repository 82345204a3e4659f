// Zooms in on the plate, either by hand or by following the newest line's tram.
import extra/zoomable { Zoom, Zoomable }
import ./engraving/tram { placement }
import ./plate { Plate }
import ./rules/grid { columns, meter, sky_height }
import ./studio
import ./traffic

const riding_scale = 3.0

// The tram sits above the middle of the view, to show the arches under it.
const look_down = 7 * meter

var zoom = Zoom.new()

task follow_the_tram {
  run while studio.is_riding

  @zoom = Zoom.new(scale: riding_scale)
  while @zoom.scale > 1.0 {
    line = studio.plan.lines.last() else return
    tram_at = placement(line.track, traffic.seconds)

    // The view stops at the edge of the plate, though the tram goes on.
    margin = 0.5 / @zoom.scale
    @zoom = Zoom.new(
      scale: @zoom.scale,
      x: (F64(tram_at.x) / F64(columns * meter)).clamp(margin, 1.0 - margin),
      y: (F64(tram_at.y + look_down) / F64(sky_height)).clamp(margin, 1.0 - margin),
    )
    _ = await Window.next_frame()
  }

  // Zooming all the way out ends the ride.
  studio.pick_up(:track)
}

task step_off {
  run while not studio.is_riding

  @zoom = Zoom.new()
}

pub view Spyglass() {
  <Zoomable label="The valley" zoom={edit @zoom} most={6.0}><Plate/></Zoomable>
}
