import test_tabs { BoundingBox, css }
import ./hand { draw, open_blank_plate }
import ./readback { marks }

with test_tabs

test "the ground and the water are engraved at the heights that were drawn" {
  tab = open_blank_plate()
  draw(tab, "Ground", [(150, 70), (200, 70)])
  draw(tab, "River", [(40, 90), (59, 90)])
  expect marks(tab, "earth").map(mark => mark.top) == [70.0]
  expect marks(tab, "water").map(mark => mark.top) == [13.5]
  surface = marks(tab, "ripple").filter(mark => mark.top == 13.5)
  expect surface[0].left == 40.0 and surface.all(mark => mark.right <= 60.0)
}

test "piers go from the ground to the rails, with a keystone midway in each tier" {
  tab = open_blank_plate()
  draw(tab, "Track", [(20, 60), (49, 60)])
  pilasters = marks(tab, "pilaster")
  for x in [20.0, 35.0, 50.0] {
    stones = pilasters.filter(mark => mark.middle().round() == x)
    expect stones.any(mark => mark.bottom <= 14.0) and stones.any(mark => mark.top >= 60.0)
  }

  keystones = marks(tab, "keystone").map(mark => (mark.middle().round_to(1), mark.bottom.round()))
  expect keystones == [(27.5, 58.0), (27.5, 38.0), (42.5, 58.0), (42.5, 38.0)]
}

fn is_inside(inner: BoundingBox, outer: BoundingBox) -> Bool {
  outer.x <= inner.x <= outer.x + outer.width - inner.width
    and outer.y <= inner.y <= outer.y + outer.height - inner.height
}

test "six signboards are whole, apart and in front of the mist, and can be read on a phone" {
  set_time_limit(240s)
  tab = open_blank_plate()
  tab.click("Stop the tram")
  for number in 1..=6 {
    draw(tab, "Track", [(0, 20 * number), (239, 20 * number)])
    expect tab.count(css(".mist ~ svg .signboard")) == if number == 1 { 0 } else { number }
  }

  draw(tab, "Cut", [(100, 60), (139, 60)])
  expect tab.is_visible("The valley has room for six lines. Rub one out first.")
  for (width, height) in [(1280, 800), (390, 800), (740, 360)] {
    tab.resize(width, height)
    expect tab.texts(css(".signboard")) == ["1", "2", "3", "4", "5", "6"]
    plate = tab.bounding_box(css(".plate"))
    squares = tab.bounding_boxes(css(".signboard rect:first-child"))
    for place, digit in tab.bounding_boxes(css(".signboard text")) {
      expect digit.height >= 14.0 and digit.width < squares[place].width
      expect is_inside(squares[place], plate)
      expect not squares[..place].any(other => other.overlaps(squares[place]))
      expect place == 0 or squares[place].y < squares[place - 1].y
    }
  }
}
