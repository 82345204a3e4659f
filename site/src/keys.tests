// The shortcuts, and the keyboard's brush.
import random
import test_tabs { BrowserTab, css, open_tab, wait }
import ./hand { draw, move_to, open_blank_plate, plate_with, saved_scene, start_drawing, surface }
import ./readback { caption }

with test_tabs

test "each tool has a key" {
  tab = plate_with([])
  tab.focus(surface())
  for (key, tool) in [
    ("r", "River"), ("t", "Track"), ("a", "Alter"), ("c", "Cut"), ("e", "Rub out"), ("l", "Look"),
    ("g", "Ground"),
  ] {
    tab.press(key)
    expect tab.texts(css(".tools [aria-pressed=true]")) == [tool]
  }
}

test "a track can be drawn, undone and redone with the keyboard alone" {
  tab = open_blank_plate()
  tab.press("t")
  tab.focus(surface())
  for key in ["right", "down", "space", "right", "right", "right", "space"] { tab.press(key) }
  cells = css(".report tbody :is(th, td)")
  drawn: List<Text> = ["Span", "1", "25", "16", "Up to 84 m high, with 2 piers and 4 arches"]
  expect tab.texts(cells) == drawn
  tab.press("ctrl+z")
  expect tab.count(css(".tram")) == 0
  tab.press("ctrl+shift+z")
  expect tab.texts(cells) == drawn
}

test "a stroke is dropped by Escape, by Undo or by a change of tool" {
  tab = open_tab("/")
  for key in ["escape", "ctrl+z", "g"] {
    start_drawing(tab, "Track", [(40, 120), (80, 120)])
    expect tab.count(css(".pencil")) == 1
    tab.press(key)
    move_to(tab, (120, 120))
    tab.pointer_up()
    expect tab.count(css(".pencil")) == 0 and tab.count(css(".tram")) == 1
    expect tab.is_disabled("Undo")
  }
}

test "a stroke by the keyboard is dropped when the focus leaves the plate" {
  tab = open_tab("/")
  tab.press_in(surface(), "space")
  expect tab.count(css(".pencil")) == 1
  tab.focus("Ground")
  expect tab.count(css(".pencil")) == 0
}

test "the mouse takes over from a stroke that Space began" {
  tab = open_blank_plate()
  tab.press("t")
  tab.press_in(surface(), "space")
  move_to(tab, (40, 16))
  tab.pointer_down()
  move_to(tab, (89, 16))
  tab.pointer_up()
  expect caption(tab) == "50 meters of tramway, with 1 embankment"
}

test "after a stroke by the mouse, Space lowers the keyboard's brush and doesn't scroll" {
  set_time_limit(120s)
  tab = plate_with([])
  draw(tab, "Ground", [(100, 14), (140, 30)])
  page_top = tab.bounding_box(css("html")).y
  for _ in 0..2 { tab.press("space") }
  wait(300ms)
  expect tab.bounding_box(css("html")).y == page_top
  expect saved_scene(tab).valley.ground[20] == 10000
}

test "a track of 13 m can be laid 3 m above the ground with the keyboard alone" {
  tab = open_blank_plate()
  tab.press("t")
  for _ in 0..42 { tab.press_in(surface(), "down") }
  for _ in 0..4 { tab.press("shift+up") }
  for key in ["space", "right", "right", "shift+right", "shift+right", "space"] { tab.press(key) }
  expect tab.texts(css(".report tbody tr")) == ["Embankment 1 20 13 Up to 3 m high"]
}

// Moves the brush by some small steps, of which an arrow without Shift takes `stride`.
fn travel(tab: BrowserTab, steps: Int, stride: Int, back: Str, forward: Str) {
  key = if steps < 0 { back } else { forward }
  for _ in 0..steps.abs() / stride { tab.press_in(surface(), key) }
  for _ in 0..steps.abs() % stride { tab.press_in(surface(), "shift+{key}") }
}

test "the keyboard's brush reaches any column, and any height to a quarter of a meter" {
  set_time_limit(120s)
  tab = open_blank_plate()
  var rng = random.new(1), column = 20, quarters = 400
  for _ in 0..12 {
    (next_column, next_quarters) = (rng.below(240), 8 + rng.below(505))
    travel(tab, next_column - column, 5, "left", "right")
    travel(tab, next_quarters - quarters, 8, "down", "up")
    column = next_column
    quarters = next_quarters
    expect tab.attribute(css(".nib"), "transform")
      == "translate({100 * column + 50} {13500 - 25 * quarters})"
  }
}

fn shows_the_brush(tab: BrowserTab) -> Bool {
  (nib, frame) = (tab.bounding_box(css(".nib")), tab.bounding_box(css(".frame")))
  frame.x < nib.x < frame.x + frame.width - nib.width
    and frame.y < nib.y < frame.y + frame.height - nib.height
}

test "the brush is in view when Tab reaches a magnified plate" {
  tab = open_blank_plate()
  tab.press_in("The valley", "+")
  tab.press("+")
  tab.press("tab")
  expect tab.is_focused(surface())
  expect shows_the_brush(tab)
}

test "the brush is in view after every key, all round a magnified plate" {
  set_time_limit(400s)
  tab = open_blank_plate()
  for _ in 0..each(1, 3) { tab.click("Zoom in") }
  for (key, presses) in [("space", 1), ("right", 42), ("down", 48), ("left", 45), ("up", 62)] {
    for _ in 0..presses {
      tab.press_in(surface(), key)
      expect shows_the_brush(tab)
    }
  }
}
