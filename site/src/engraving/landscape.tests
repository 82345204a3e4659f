import random
import ../readback { Mark, marks_in }
import ../rules/scene { Refusal, Scene }
import ../rules/sites { rough_site }
import ../rules/stroke { Stroke }

// A line from a point inside crosses the outline an odd number of times.
fn encloses(outline: Mark, x: F64, y: F64) -> Bool {
  var is_inside = false
  for i, (x1, y1) in outline.corners {
    (x2, y2) = outline.corners[(i + 1) % outline.corners.size]
    if (y1 > y) != (y2 > y) and x < mix(x1, x2, (y - y1) / (y2 - y1)) { is_inside = not is_inside }
  }

  is_inside
}

// The banks have a corner at each step, but the surface is one long edge, from the last to the
// first.
fn is_within(reach: F64, outline: Mark, x: F64, y: F64) -> Bool {
  (first, last) = (outline.corners[0], outline.corners[outline.corners.size - 1])
  encloses(outline, x, y)
    or (first.0 < x < last.0 and outline.top.is_near(y, reach))
    or outline.corners.any(corner => corner.0.is_near(x, reach) and corner.1.is_near(y, reach))
}

test "the eraser takes just the rivers that are engraved within 3 m of it" {
  set_time_limit(120s)
  seed = each(0..30)
  scene = Scene(rough_site(seed).valley)
  water = landscape(scene.plan().valley).filter(layer => layer.ink == :water)
  outlines = water.flat_map(layer => marks_in(layer.path))
  var rng = random.new(seed)
  for _ in 0..200 {
    (column, height) = (rng.below(240), rng.below(70))
    var rubbed = copy scene
    rubbed.paint(:eraser, Stroke.through([(column, height)])) catch Refusal(_) {}

    // A path is rounded to the centimeter.
    (x, y) = (F64(column) + 0.5, F64(height))
    for i, drawn in scene.valley.rivers() {
      if rubbed.valley.wet[drawn.from] {
        expect not is_within(2.99, outlines[i], x, y)
      } else {
        expect is_within(3.01, outlines[i], x, y)
      }
    }
  }
}
