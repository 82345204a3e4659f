// Draws on the page as a person would. Points are in meters from the bottom left of the plate.
import test_tabs { BrowserTab, css, open_tab }

pub fn surface() -> Text { css(".surface") }

pub fn open_plate(tab: BrowserTab, title: Str) {
  tab.click("New plate")
  tab.click(title)
}

// The ground is level there, and 14 m high.
pub fn open_blank_plate() -> BrowserTab {
  tab = open_tab("/")
  open_plate(tab, "A blank plate")
  tab
}

pub fn move_to(tab: BrowserTab, point: (Int, Int)) {
  tab.point_at(surface(), F64(point.0 * 100 + 50), F64(13500 - point.1 * 100))
}

// Leaves the brush on the paper.
pub fn start_drawing(tab: BrowserTab, tool: Str, points: [(Int, Int)]) {
  tab.click(tool)
  move_to(tab, points[0])
  tab.pointer_down()
  for point in points[1..] { move_to(tab, point) }
}

pub fn draw(tab: BrowserTab, tool: Str, points: [(Int, Int)]) {
  start_drawing(tab, tool, points)
  tab.pointer_up()
}
