// Alter and Cut, as they're used on the page.
import test_tabs { css, open_tab, wait }
import ./hand { draw, move_to, open_blank_plate, start_drawing, surface }
import ./readback { caption, highlights, marks, tram_transform }

with test_tabs

test "a cut is built as it's dragged, is one step of Undo, and is saved" {
  set_time_limit(120s)
  tab = open_blank_plate()
  draw(tab, "Track", [(0, 60), (239, 60)])
  start_drawing(tab, "Cut", [(100, 60), (119, 60)])
  wait(50ms)
  expect caption(tab).starts_with("220 meters")
  move_to(tab, (139, 60))
  tab.pointer_up()
  tab.click("Undo")
  expect caption(tab) == "240 meters of tramway, with 32 arches in 2 tiers"
  tab.click("Redo")
  tab.reload()
  expect caption(tab) == "200 meters of tramway, with 28 arches in 2 tiers"
  expect tab.count(css(".tram")) == 2
}

test "a cut that's refused is explained, and isn't a step to undo" {
  set_time_limit(120s)
  tab = open_tab("/")
  draw(tab, "Cut", [(100, 40), (125, 40)])
  expect tab.is_visible("Start on the line that you want to change.")
  draw(tab, "Cut", [(100, 81), (103, 81)])
  expect tab.is_visible("Drag sideways along the line.")
  expect tab.is_disabled("Undo")
}

test "the keyboard can cut a line, and the trams start again" {
  set_time_limit(120s)
  tab = open_tab("/")
  tab.set_frame_rate(2)
  at_start = tram_transform(tab)
  wait(2s)
  expect tram_transform(tab) != at_start
  tab.press_in(surface(), "c")
  for _ in 0..12 { tab.press("down") }
  for key in ["space", "right", "space"] { tab.press(key) }
  expect caption(tab).starts_with("234 meters") and tram_transform(tab) == at_start
}

test "Alter lengthens a line, which keeps its one tram, in one step of Undo" {
  set_time_limit(120s)
  tab = open_blank_plate()
  draw(tab, "Track", [(0, 60), (120, 60)])
  draw(tab, "Alter", [(131, 60), (235, 60)])
  expect tab.is_visible("Start on the line that you want to change.")
  draw(tab, "Alter", [(130, 60), (235, 60)])
  expect caption(tab) == "240 meters of tramway, with 32 arches in 2 tiers"
  expect tab.count(css(".tram")) == 1 and tab.count(css(".signboard")) == 0
  tab.click("Undo")
  expect caption(tab) == "121 meters of tramway, with 16 arches in 2 tiers"
}

test "the keyboard can alter a line, which is saved, and the trams start again" {
  set_time_limit(120s)
  tab = open_tab("/")
  tab.set_frame_rate(2)
  (at_start, sample) = (tram_transform(tab), marks(tab, "pilaster"))
  wait(2s)
  tab.press_in(surface(), "a")
  for _ in 0..11 { tab.press("down") }
  for key in ["space", "right", "space"] { tab.press(key) }
  expect tram_transform(tab) == at_start
  altered = marks(tab, "pilaster")
  tab.reload()
  expect altered != sample and marks(tab, "pilaster") == altered
}

test "Track's hint mentions Alter once you have a line" {
  tab = open_blank_plate()
  tab.press("t")
  expect not tab.has_text(css(".hint"), "Alter")
  for key in ["space", "right", "right", "space"] { tab.press_in(surface(), key) }
  expect tab.has_text(css(".hint"), "Alter")
}

test "a join that's too steep is explained, and one that isn't leaves one tram" {
  set_time_limit(120s)
  tab = open_blank_plate()
  draw(tab, "Track", [(0, 40), (100, 40)])
  draw(tab, "Track", [(120, 62), (239, 62)])
  draw(tab, "Alter", [(100, 40), (120, 62)])
  expect tab.is_visible("That's too steep for a tram. Start further back.")
  expect tab.count(css(".tram")) == 2
  draw(tab, "Alter", [(90, 40), (120, 62)])
  expect caption(tab).starts_with("240 meters") and tab.count(css(".tram")) == 1
}

test "the line that's taken is highlighted through a cut or a join, and only then" {
  set_time_limit(240s)
  tab = open_blank_plate()
  for (from, to, height) in [(140, 200, 35), (20, 200, 5), (20, 100, 35)] {
    draw(tab, "Track", [(from, height), (to, height)])
  }

  start_drawing(tab, "Cut", [(50, 12)])
  expect highlights(tab) == ["2050,13000 to 20050,13000"]
  move_to(tab, (70, 35))
  wait(50ms)
  expect highlights(tab) == ["2050,13000 to 4950,13000", "7150,13000 to 20050,13000"]
  tab.press("escape")
  tab.pointer_up()
  expect highlights(tab).is_empty()

  start_drawing(tab, "Alter", [(90, 35), (120, 35)])
  wait(50ms)
  expect highlights(tab) == ["2050,10000 to 12050,10000"]
  move_to(tab, (140, 35))
  wait(50ms)
  expect highlights(tab) == ["2050,10000 to 20050,10000"]
  tab.pointer_up()
  expect highlights(tab).is_empty()

  for (tool, height) in [("Alter", 46), ("Track", 35)] {
    start_drawing(tab, tool, [(90, height), (120, 35)])
    wait(50ms)
    expect highlights(tab).is_empty() and tab.count(css(".pencil")) == 1
    tab.pointer_up()
  }
}

test "a refused join highlights just the taken line, and a cut of a whole line nothing" {
  set_time_limit(120s)
  tab = open_blank_plate()
  draw(tab, "Track", [(20, 40), (100, 40)])
  draw(tab, "Track", [(120, 70), (200, 70)])
  start_drawing(tab, "Alter", [(100, 40), (120, 70)])
  wait(50ms)
  expect highlights(tab) == ["2050,9500 to 10050,9500"]
  tab.pointer_up()
  start_drawing(tab, "Cut", [(22, 40), (98, 40)])
  wait(50ms)
  expect highlights(tab).is_empty() and tab.count(css(".pencil")) == 1
}

test "a stroke that finishes well along another line is highlighted as a join, and is one Undo" {
  set_time_limit(120s)
  tab = open_blank_plate()
  draw(tab, "Track", [(0, 60), (239, 60)])
  draw(tab, "Cut", [(100, 60), (139, 60)])
  start_drawing(tab, "Alter", [(80, 60), (160, 60)])
  wait(50ms)
  expect highlights(tab) == ["50,7500 to 23950,7500"]
  tab.pointer_up()
  expect caption(tab) == "240 meters of tramway, with 32 arches in 2 tiers"
  expect tab.count(css(".tram")) == 1 and tab.count(css(".signboard")) == 0
  tab.click("Undo")
  expect caption(tab) == "200 meters of tramway, with 28 arches in 2 tiers"
}
