// What the strokes build on the plate: the ground, the works and the signboards.
import test_tabs { BoundingBox, css, open_tab, wait }
import ./hand {
  draw, move_to, open_blank_plate, open_plate, plate_with, saved_scene, start_drawing,
}
import ./readback { caption, edges, marks, messages, piers, rings, rows }

with test_tabs

test "the ground and the water are engraved at the heights that were drawn" {
  tab = open_blank_plate()
  draw(tab, "Ground", [(150, 70), (200, 70)])
  draw(tab, "River", [(40, 90), (59, 90)])
  expect marks(tab, "earth").map(mark => mark.top) == [70.0]
  expect marks(tab, "water").map(mark => mark.top) == [13.5]
  surface = marks(tab, "ripple").filter(mark => mark.top == 13.5)
  expect surface[0].left == 40.0 and surface.all(mark => mark.right <= 60.0)
}

test "piers go from the ground to the rails, with a keystone midway in each tier" {
  tab = open_blank_plate()
  draw(tab, "Track", [(20, 60), (49, 60)])
  pilasters = marks(tab, "pilaster")
  for x in [20.0, 35.0, 50.0] {
    stones = pilasters.filter(mark => mark.middle().round() == x)
    expect stones.any(mark => mark.bottom <= 14.0) and stones.any(mark => mark.top >= 60.0)
  }

  keystones = marks(tab, "keystone").map(mark => (mark.middle().round_to(1), mark.bottom.round()))
  expect keystones == [(27.5, 58.0), (27.5, 38.0), (42.5, 58.0), (42.5, 38.0)]
}

test "each arch that's drawn has one keystone, with as many stones on its left as on its right" {
  tab = open_tab("/")
  open_plate(tab, each("The great gorge", "The estuary", "Rival companies", "Through the peaks"))
  arches = rings(marks(tab, "keystone"), marks(tab, "ring_stone"))
  expect arches.size > 10 and caption(tab).contains("with {arches.size} arches")
  for ring in arches {
    (first, last) = (ring.left[0], ring.right[ring.right.size - 1])
    expect ring.is_balanced() and first.bottom == last.bottom
    expect (first.middle() + last.middle()).is_near(2.0 * ring.keystone.middle(), 0.05)
  }
}

test "arches grow behind the brush, and stay when it's lifted" {
  tab = open_blank_plate()
  start_drawing(tab, "Track", [(40, 30), (80, 30)])
  wait(50ms)
  expect (piers(tab).min(), piers(tab).max()) == (40.0, 81.0)
  move_to(tab, (160, 30))
  tab.pointer_up()
  move_to(tab, (200, 30))
  expect (piers(tab).min(), piers(tab).max()) == (40.0, 161.0)
}

test "a new river moves the piers out of its way, and rubbing it out brings them back" {
  tab = open_blank_plate()
  draw(tab, "Track", [(2, 60), (237, 60)])
  before = piers(tab)
  expect before.any(x => 97.0 < x < 143.0)
  draw(tab, "River", [(100, 14), (139, 14)])
  expect edges(marks(tab, "girder")) == [(97.0, 143.0)]
  expect not piers(tab).any(x => 97.0 < x < 143.0)
  draw(tab, "Rub out", [(120, 10)])
  expect piers(tab) == before and marks(tab, "water").is_empty()
}

test "a hill that's drawn over a track makes a tunnel" {
  tab = open_blank_plate()
  draw(tab, "Track", [(2, 17), (237, 17)])
  expect edges(marks(tab, "bank")) == [(0.0, 240.0)]
  draw(tab, "Ground", [(100, 70), (139, 70)])
  expect edges(marks(tab, "bore")) == [(87.0, 153.0)]
  expect edges(marks(tab, "bank")) == [(0.0, 87.0), (153.0, 240.0)]
}

test "a higher line steps over a lower one, whichever is drawn first" {
  set_time_limit(120s)
  tab = open_blank_plate()
  (low, high) = ([(100, 30), (139, 30)], [(2, 80), (237, 80)])
  for points in each([low, high], [high, low]) { draw(tab, "Track", points) }
  expect edges(marks(tab, "girder")) == [(97.0, 143.0)]
}

test "the first track replaces the sample, and a second one over it hangs from balloons" {
  tab = open_tab("/")
  draw(tab, "Track", [(2, 100), (237, 100)])
  expect tab.count(css(".tram")) == 1 and marks(tab, "girder").is_empty()
  draw(tab, "Track", [(40, 115), (80, 115)])
  expect tab.count(css(".tram")) == 2 and edges(marks(tab, "girder")) == [(40.0, 81.0)]
  expect edges(marks(tab, "tether")) == [(40.0, 40.0), (81.0, 81.0)]
}

test "ground is never drawn lower than 6 m, and the report measures from there" {
  set_time_limit(120s)
  tab = plate_with([])
  draw(tab, "Ground", [(100, 2), (140, 2)])
  heights = saved_scene(tab).valley.ground
  expect heights[100..141].all(height => height == 600)
  expect [86, 93, 147, 154].map(column => heights[column]) == [1400, 1000, 1000, 1400]
  draw(tab, "Track", [(105, 30), (135, 30)])
  expect rows(tab) == ["Span | 1 | 105 | 31 | Up to 24 m high, with 4 piers and 3 arches"]
}

test "ground that's drawn in a river shows only once the river is rubbed out" {
  set_time_limit(120s)
  tab = plate_with([])
  draw(tab, "River", [(100, 14), (139, 14)])
  draw(tab, "Track", [(0, 40), (239, 40)])
  bridged = "240 meters of tramway, with 16 arches and 1 iron girder"
  expect caption(tab) == bridged
  draw(tab, "Ground", [(115, 60), (124, 60)])
  expect caption(tab) == bridged and messages(tab) == ""
  draw(tab, "Rub out", [(120, 10)])
  expect caption(tab) == "240 meters of tramway, with 18 arches, 2 embankments and 1 tunnel"
  expect rows(tab).any(row => row.starts_with("Tunnel | 1 | 109 | 22 |"))
}

fn is_inside(inner: BoundingBox, outer: BoundingBox) -> Bool {
  outer.x <= inner.x <= outer.x + outer.width - inner.width
    and outer.y <= inner.y <= outer.y + outer.height - inner.height
}

test "six signboards are whole, apart and in front of the mist, and can be read on a phone" {
  set_time_limit(240s)
  tab = open_blank_plate()
  tab.click("Stop the tram")
  for number in 1..=6 {
    draw(tab, "Track", [(0, 20 * number), (239, 20 * number)])
    expect tab.count(css(".mist ~ svg .signboard")) == if number == 1 { 0 } else { number }
  }

  draw(tab, "Cut", [(100, 60), (139, 60)])
  expect tab.is_visible("The valley has room for six lines. Rub one out first.")
  for (width, height) in [(1280, 800), (390, 800), (740, 360)] {
    tab.resize(width, height)
    expect tab.texts(css(".signboard")) == ["1", "2", "3", "4", "5", "6"]
    plate = tab.bounding_box(css(".plate"))
    squares = tab.bounding_boxes(css(".signboard rect:first-child"))
    for place, digit in tab.bounding_boxes(css(".signboard text")) {
      expect digit.height >= 14.0 and digit.width < squares[place].width
      expect is_inside(squares[place], plate)
      expect not squares[..place].any(other => other.overlaps(squares[place]))
      expect place == 0 or squares[place].y < squares[place - 1].y
    }
  }
}
