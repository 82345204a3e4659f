import ../rules/presets { Preset }
import ./picture { Picture }

test "all three of the rival companies' portals can be seen" {
  plan = Preset.rivals.scene().plan()
  picture = Picture(plan)
  for (line, x) in [(0, 88.5), (0, 148.5), (1, 219.5)] {
    rail = rail_at(plan.lines[line].track, x)
    for lift in [0.5, 2.5, 4.5] { expect picture.at(x, rail + lift) == :dressed }
  }
}
