import test_tabs { css, open_blank_tab, open_tab, wait }
import ./hand { draw, move_to, open_blank_plate, open_plate, start_drawing, surface }
import ./readback { caption, edges, marks, piers, rings, tram_place }

with test_tabs

test "the page opens on a valley with a river" {
  tab = open_tab("/")
  expect tab.count(css(".ink-earth")) == 1 and tab.count(css(".ink-water")) == 1
}

test "each arch that's drawn has one keystone, with as many stones on its left as on its right" {
  tab = open_tab("/")
  open_plate(tab, each("The great gorge", "The estuary", "Rival companies", "Through the peaks"))
  arches = rings(marks(tab, "keystone"), marks(tab, "ring_stone"))
  expect arches.size > 10 and caption(tab).contains("with {arches.size} arches")
  for ring in arches {
    (first, last) = (ring.left[0], ring.right[ring.right.size - 1])
    expect ring.is_balanced() and first.bottom == last.bottom
    expect (first.middle() + last.middle()).is_near(2.0 * ring.keystone.middle(), 0.05)
  }
}

test "arches grow behind the brush, and stay when it's lifted" {
  tab = open_blank_plate()
  start_drawing(tab, "Track", [(40, 30), (80, 30)])
  wait(50ms)
  expect (piers(tab).min(), piers(tab).max()) == (40.0, 81.0)
  move_to(tab, (160, 30))
  tab.pointer_up()
  move_to(tab, (200, 30))
  expect (piers(tab).min(), piers(tab).max()) == (40.0, 161.0)
}

test "a new river moves the piers out of its way, and rubbing it out brings them back" {
  tab = open_blank_plate()
  draw(tab, "Track", [(2, 60), (237, 60)])
  before = piers(tab)
  expect before.any(x => 97.0 < x < 143.0)
  draw(tab, "River", [(100, 14), (139, 14)])
  expect edges(marks(tab, "girder")) == [(97.0, 143.0)]
  expect not piers(tab).any(x => 97.0 < x < 143.0)
  draw(tab, "Rub out", [(120, 10)])
  expect piers(tab) == before and marks(tab, "water").is_empty()
}

test "a hill that's drawn over a track makes a tunnel" {
  tab = open_blank_plate()
  draw(tab, "Track", [(2, 17), (237, 17)])
  expect edges(marks(tab, "bank")) == [(0.0, 240.0)]
  draw(tab, "Ground", [(100, 70), (139, 70)])
  expect edges(marks(tab, "bore")) == [(87.0, 153.0)]
  expect edges(marks(tab, "bank")) == [(0.0, 87.0), (153.0, 240.0)]
}

test "a higher line steps over a lower one, whichever is drawn first" {
  set_time_limit(120s)
  tab = open_blank_plate()
  (low, high) = ([(100, 30), (139, 30)], [(2, 80), (237, 80)])
  for points in each([low, high], [high, low]) { draw(tab, "Track", points) }
  expect edges(marks(tab, "girder")) == [(97.0, 143.0)]
}

test "the first track replaces the sample, and a second one over it hangs from balloons" {
  tab = open_tab("/")
  draw(tab, "Track", [(2, 100), (237, 100)])
  expect tab.count(css(".tram")) == 1 and marks(tab, "girder").is_empty()
  draw(tab, "Track", [(40, 115), (80, 115)])
  expect tab.count(css(".tram")) == 2 and edges(marks(tab, "girder")) == [(40.0, 81.0)]
  expect edges(marks(tab, "tether")) == [(40.0, 40.0), (81.0, 81.0)]
}

test "Undo and Redo step through strokes and new plates" {
  tab = open_blank_plate()
  draw(tab, "Track", [(40, 30), (80, 30)])
  drawn = piers(tab)
  tab.click("Undo")
  expect piers(tab).is_empty()
  tab.click("Undo")
  expect marks(tab, "water").size == 1 and tab.is_disabled("Undo")
  tab.click("Redo")
  tab.click("Redo")
  expect piers(tab) == drawn and tab.is_disabled("Redo")
}

test "a stroke that does nothing is explained, and isn't a step to undo" {
  tab = open_tab("/")
  draw(tab, "Track", [(40, 120)])
  expect tab.has_text(css(".toasts"), "too short for a tram")
  draw(tab, "Rub out", [(40, 120)])
  expect tab.has_text(css(".toasts"), "no track or river there")
  expect tab.is_disabled("Undo")
}

test "a tram climbs a new line from its lower end, and can be stopped" {
  tab = open_blank_plate()
  tab.set_frame_rate(5)
  wait(1s)
  draw(tab, "Track", [(40, 60), (140, 40)])
  expect tram_place(tab).0.is_near(136.0, 0.5)
  wait(5s)
  tab.click("Stop the tram")
  (x, y) = tram_place(tab)
  expect 85.0 < x < 100.0 and y.is_near(60.0 - (x - 40.5) / 5.0, 0.02)
  wait(2s)
  expect tram_place(tab) == (x, y)
  tab.click("Run the tram")
  wait(1s)
  expect tram_place(tab).0 < x - 5.0
}

test "the tram waits in view for someone who has asked for less motion" {
  tab = open_blank_tab()
  tab.set_reduced_motion(true)
  tab.visit("/")
  before = tram_place(tab)
  wait(2s)
  expect tram_place(tab) == before and 50.0 < before.0 < 190.0
}

test "a stroke lands under the pointer when the plate is magnified" {
  tab = open_blank_plate()
  whole = tab.bounding_box(surface()).width
  tab.click("Zoom in")
  expect tab.bounding_box(surface()).width.is_near(2.0 * whole, 1.0)
  draw(tab, "Track", [(100, 60), (130, 60)])
  expect (piers(tab).min(), piers(tab).max()) == (100.0, 131.0)
}

test "the Look tool moves the view, and draws nothing" {
  tab = open_tab("/")
  tab.click("Zoom in")
  before = tab.bounding_box(surface())
  draw(tab, "Look", [(100, 60), (130, 60)])
  expect tab.bounding_box(surface()) != before and tab.is_disabled("Undo")
}

test "a ride keeps the tram in the middle, and ends when a brush is picked up" {
  tab = open_tab("/")
  tab.set_frame_rate(4)
  whole = tab.bounding_box(surface())
  tab.click("Ride along")
  wait(7s)
  close = tab.bounding_box(surface())
  expect close.width.is_near(3.0 * whole.width, 1.0)
  expect (close.x + close.width * tram_place(tab).0 / 240.0).is_near(
    whole.x + whole.width / 2.0,
    2.0,
  )
  tab.click("Track")
  expect tab.bounding_box(surface()) == whole and tab.is_visible("Ride along")
}

test "a ride shows nothing beyond the plate, and Show all ends it" {
  tab = open_tab("/")
  whole = tab.bounding_box(surface())
  tab.click("Ride along")
  wait(100ms)
  expect tab.bounding_box(surface()).x.is_near(whole.x, 0.5)
  tab.click("Show all")
  wait(100ms)
  expect tab.bounding_box(surface()) == whole and tab.is_visible("Ride along")
}

test "a double click zooms with the Look tool, but not with a brush" {
  tab = open_tab("/")
  whole = tab.bounding_box(surface())
  tab.click("River")
  tab.double_click(surface())
  expect tab.bounding_box(surface()) == whole
  tab.click("Look")
  tab.double_click(surface())
  expect tab.bounding_box(surface()).width > whole.width
}

test "the page fits a phone, either way up" {
  tab = open_tab("/")
  for (width, height) in [(360, 740), (740, 360)] {
    tab.resize(width, height)
    expect not tab.overflows_horizontally(css("html"))
  }
}

test "all seven tools fit across a phone, and none of their hints moves the plate" {
  tab = open_tab("/")
  tab.resize(390, 800)
  tools = tab.texts(css(".tools button"))
  expect tools == ["Ground", "River", "Track", "Alter", "Cut", "Rub out", "Look"]
  buttons = tab.bounding_boxes(css(".tools button"))
  plate = tab.bounding_box(surface())
  var hints = Set<Text>()
  for place, button in buttons {
    expect button.y == buttons[0].y and button.width >= 40.0 and button.x + button.width <= 390.0
    expect not tab.overflows_horizontally(tools[place])
    tab.click(tools[place])
    expect tab.bounding_box(surface()) == plate
    hints.add(tab.texts(css(".hint"))[0])
  }

  expect hints.size == 7 and not tab.overflows_horizontally(css("html"))
}
