// The order of the picture's layers, for the page and the print alike.
import ../rules/scene { Plan }
import ./pen { Layer }
import ./sky { Sky }
import ./tram
import ./works { Works }

// On the page, the trams run and the mist drifts, so each is told apart from what keeps still.
pub type Sheet = still(List<Layer>) | trams | mist(List<Layer>)

// From the back to the front. The caller engraves the sky and the ground, so that the page can keep
// them from one plan to the next.
pub fn sheets(plan: Plan, sky: Sky, ground: [Layer]) -> List<Sheet> {
  Works { mounds, standing, buried, foreground, above_mist } = Works(plan)
  [
    :still(sky.backdrop),
    :still(mounds + standing),
    :still(ground),
    :still(buried),
    :trams,
    :still(foreground),
    :mist(sky.valley_mist + plan.lines.flat_map(line => tram.mist(line))),
    :still(above_mist),
  ]
}
