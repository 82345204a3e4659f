// Zooms in on the plate, either by hand or by following the highest-numbered line's tram.
import browser
import extra/zoomable { Zoom, Zoomable }
import ./changes
import ./engraving/tram { placement }
import ./plate { Plate }
import ./preview
import ./rules/grid { Spot, columns, meter, sky_height }
import ./studio
import ./traffic

const riding_scale = 3.0

// The tram sits above the middle of the view, to show the arches under it.
const look_down = 7 * meter

var zoom = Zoom.new()

// While a brush is down, the view changes only to keep the keyboard's brush in sight.
var held_zoom = Zoom.new()

task hold_the_view {
  run while studio.is_brush_down

  @held_zoom = @zoom
  loop {
    await until @zoom != @held_zoom
    @zoom = @held_zoom
  }
}

// A change of view takes a moment to glide into place, and a drag may begin before it has.
task pause_a_glide {
  run while studio.is_dragging

  picture = document.query_selector(".zoomable-picture") else panic("the plate is on the page")
  glides = picture.get_animations()
  for glide in glides {
    glide.pause()

    // A pause would wait for the next frame, unless it's given a time.
    if glide.current_time?.as_number() is some(time) { glide.current_time = time }
  }

  on_exit(() => for glide in glides { glide.play() })
  await until not studio.is_dragging
}

task end_a_ride_with_no_tram {
  run while studio.is_riding and changes.finished.tracks.is_empty()

  studio.pick_up(:track)
}

task follow_the_tram {
  run while studio.is_riding

  @zoom = Zoom.new(scale: riding_scale)
  while @zoom.scale > 1.0 {
    line = preview.plan.lines.last() else return
    tram_at = placement(line.track, traffic.seconds)
    look_at(F64(tram_at.x) / F64(columns * meter), F64(tram_at.y + look_down) / F64(sky_height))
    _ = await Window.next_frame()
  }

  // Zooming all the way out ends the ride.
  studio.pick_up(:track)
}

task step_off {
  run while not studio.is_riding

  @zoom = Zoom.new()
}

// Moves the view just far enough to have this spot in the middle four fifths of it.
fn bring_into_view(spot: Spot) {
  if studio.is_dragging { return }

  (x, y) = (F64(spot.column) / F64(columns), 1.0 - F64(spot.height) / F64(sky_height))
  slack = 0.4 / @zoom.scale
  look_at(@zoom.x.clamp(x - slack, x + slack), @zoom.y.clamp(y - slack, y + slack))
  @held_zoom = @zoom
}

// The point is given in shares of the plate, from its top left. The view stops at the plate's edge.
fn look_at(x: F64, y: F64) {
  margin = 0.5 / @zoom.scale
  @zoom =
    Zoom.new(scale: @zoom.scale, x: x.clamp(margin, 1.0 - margin), y: y.clamp(margin, 1.0 - margin))
}

pub view Spyglass() {
  <Zoomable label="The valley" zoom={edit @zoom} most={6.0}>
    <Plate on.aim={bring_into_view(value)}/>
  </Zoomable>
}
