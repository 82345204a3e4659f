import random
import ../readback { Mark }
import ../rules/scene { Refusal, Scene }
import ../rules/sites { rough_site }
import ../rules/sketches { sketch }
import ./picture { marks_on }

// The banks have a corner at each step, but the surface is one long edge, from the last to the
// first.
fn is_within(reach: F64, outline: Mark, x: F64, y: F64) -> Bool {
  (first, last) = (outline.corners[0], outline.corners[outline.corners.size - 1])
  outline.encloses(x, y)
    or (first.0 < x < last.0 and outline.top.is_near(y, reach))
    or outline.corners.any(corner => corner.0.is_near(x, reach) and corner.1.is_near(y, reach))
}

test "the eraser takes just the rivers that are engraved within 3 m of it" {
  set_time_limit(120s)
  seed = each(0..30)
  scene = Scene(rough_site(seed).valley)
  outlines = marks_on(landscape(scene.plan().valley), :water)
  var rng = random.new(seed)
  for _ in 0..200 {
    (column, height) = (rng.below(240), rng.below(70))
    var rubbed = copy scene
    sketch(edit rubbed, :eraser, [(column, height)]) catch Refusal(_) {}

    // A path is rounded to the centimeter.
    (x, y) = (F64(column) + 0.5, F64(height))
    for i, drawn in scene.valley.rivers() {
      if rubbed.valley.wet[drawn.from] {
        expect not is_within(2.99, outlines[i], x, y)
      } else {
        expect is_within(3.01, outlines[i], x, y)
      }
    }
  }
}
