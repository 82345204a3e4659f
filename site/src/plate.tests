import test_tabs
import ./hand { draw, open_blank_plate }
import ./readback { marks }

with test_tabs

test "the ground and the water are engraved at the heights that were drawn" {
  tab = open_blank_plate()
  draw(tab, "Ground", [(150, 70), (200, 70)])
  draw(tab, "River", [(40, 90), (59, 90)])
  expect marks(tab, "earth").map(mark => mark.top) == [70.0]
  expect marks(tab, "water").map(mark => mark.top) == [13.5]
  surface = marks(tab, "ripple").filter(mark => mark.top == 13.5)
  expect surface[0].left == 40.0 and surface.all(mark => mark.right <= 60.0)
}

test "piers go from the ground to the rails, with a keystone midway in each tier" {
  tab = open_blank_plate()
  draw(tab, "Track", [(20, 60), (49, 60)])
  pilasters = marks(tab, "pilaster")
  for x in [20.0, 35.0, 50.0] {
    stones = pilasters.filter(mark => mark.middle().round() == x)
    expect stones.any(mark => mark.bottom <= 14.0) and stones.any(mark => mark.top >= 60.0)
  }

  keystones = marks(tab, "keystone").map(mark => (mark.middle().round_to(1), mark.bottom.round()))
  expect keystones == [(27.5, 58.0), (27.5, 38.0), (42.5, 58.0), (42.5, 38.0)]
}
