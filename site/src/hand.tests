// Draws on the page as a person would. Points are in meters from the bottom left of the plate.
import json
import test_tabs { BoundingBox, BrowserTab, css, open_blank_tab, open_tab, wait }
import ./rules/scene { Scene }

pub fn surface() -> Text { css(".surface") }

pub fn open_plate(tab: BrowserTab, title: Str) {
  tab.click("New plate")
  tab.click(title)
}

// The ground is level there, and 14 m high.
pub fn open_blank_plate() -> BrowserTab {
  tab = open_tab("/")
  open_plate(tab, "A blank plate")
  tab
}

pub fn move_to(tab: BrowserTab, point: (Int, Int)) {
  tab.point_at(surface(), F64(point.0 * 100 + 50), F64(13500 - point.1 * 100))
}

// Leaves the brush on the paper.
pub fn start_drawing(tab: BrowserTab, tool: Str, points: [(Int, Int)]) {
  tab.click(tool)
  move_to(tab, points[0])
  tab.pointer_down()
  for point in points[1..] { move_to(tab, point) }
}

pub fn draw(tab: BrowserTab, tool: Str, points: [(Int, Int)]) {
  start_drawing(tab, tool, points)
  tab.pointer_up()
}

// A short stroke by the keyboard, from where its brush was left.
pub fn scribble(tab: BrowserTab, tool: Str) {
  tab.click(tool)
  for key in ["space", "right", "right", "space"] { tab.press_in(surface(), key) }
}

// The page's first screen, in a window of this size.
pub fn open_window(width: Int, height: Int, has_touch: Bool = false) -> BrowserTab {
  tab = open_blank_tab()
  if has_touch { tab.add_touch_screen() }
  tab.resize(width, height)
  tab.visit("/")
  tab.set_frame_rate(4)
  tab
}

// A blank plate, with a track drawn for each first column, last column and height.
pub fn plate_with(lines: [(Int, Int, Int)]) -> BrowserTab {
  tab = open_window(1400, 900)
  open_plate(tab, "A blank plate")
  for (first, last, height) in lines { draw(tab, "Track", [(first, height), (last, height)]) }
  tab
}

pub fn scroll_to_bottom(tab: BrowserTab) { tab.scroll_by(css("figcaption"), 0.0, 5000.0) }

// The place on the screen where a point was when the plate had this box. It's given from the corner
// of the page, which may have moved since.
fn on_screen(tab: BrowserTab, plate: BoundingBox, x: F64, y: F64) -> (F64, F64) {
  page = tab.bounding_box(css("html"))
  (across, down) = (plate.width * (x + 0.5) / 240.0, plate.height * (1.0 - y / 135.0))
  (plate.x + across - page.x, plate.y + down - page.y)
}

// Takes two seconds to drag straight across the screen, wherever the plate goes meanwhile. Returns
// whether the plate kept its place and size.
pub fn drag_slowly(
  tab: BrowserTab,
  from: (Int, Int),
  to: (Int, Int),
  is_finger: Bool = false,
) -> Bool {
  plate = tab.bounding_box(surface())
  var is_still = true
  for step in 0..=8 {
    share = F64(step) / 8.0
    (along, up) =
      (F64(from.0) + F64(to.0 - from.0) * share, F64(from.1) + F64(to.1 - from.1) * share)
    (x, y) = on_screen(tab, plate, along, up)
    match (is_finger, step) {
      (true, 0) => tab.finger_down(css("html"), x, y)
      (true, _) => tab.finger_move(css("html"), x, y)
      (false, _) => tab.point_at(css("html"), x, y)
    }

    if step == 0 and not is_finger { tab.pointer_down() }
    wait(220ms)
    if tab.bounding_box(surface()) != plate { is_still = false }
  }

  if is_finger { tab.finger_up() } else { tab.pointer_up() }
  is_still
}

pub fn saved_scene(tab: BrowserTab) -> Scene {
  json.try_decode<Scene>(tab.stored(:local, "scene") else "") else panic("a drawing has been saved")
}

// Each saved line's first and last column, and its least and greatest height to the nearest meter.
pub fn saved_lines(tab: BrowserTab) -> List<(Int, Int, Int, Int)> {
  saved_scene(tab).tracks.map(track => {
    meters = track.rails.map(rail => (rail + 50) / 100).sorted()
    (Int(track.from), track.to() - 1, Int(meters[0]), Int(meters[meters.size - 1]))
  })
}
