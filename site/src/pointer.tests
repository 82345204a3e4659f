// What the pointer draws when it leaves the frame.
import random
import test_tabs { BrowserTab, css }
import ./hand { drag_slowly, draw, plate_with, saved_lines, saved_scene, start_drawing }
import ./readback { number }

with test_tabs

// The frame shows from 60 to 180 m, and 43 m is 155 pixels past it.
test "Rub out spares a line that's out of sight on a magnified plate" {
  set_time_limit(120s)
  tab = plate_with([(0, 40, 60), (70, 170, 60)])
  tab.click("Zoom in")
  draw(tab, "Rub out", [(100, 60), (43, 60)])
  expect saved_lines(tab) == [(0, 40, 60, 60)]
}

test "Rub out spares a line that the pointer went round, outside the frame" {
  set_time_limit(120s)
  tab = plate_with([(0, 100, 30), (0, 100, 90)])
  var path: List<(Int, Int)> = [(50, 30), (-10, 30), (-30, 95)]
  if each(false, true) { path.push((20, 110)) }
  draw(tab, "Rub out", path)
  expect saved_lines(tab) == [(0, 100, 90, 90)]
}

test "Rub out reaches only 3 m from a pointer at the very top of the plate" {
  set_time_limit(120s)
  tab = plate_with([(40, 60, 127)])
  draw(tab, "Rub out", [(50, 133)])
  expect saved_lines(tab) == [(40, 60, 127, 127)]
  draw(tab, "Rub out", [(50, 129)])
  expect saved_lines(tab).is_empty()
}

// The drag is straight, and is made either slowly or in one move.
fn sweep(tab: BrowserTab, tool: Str, from: (Int, Int), to: (Int, Int)) {
  if each(false, true) {
    draw(tab, tool, [from, to])
  } else {
    tab.click(tool)
    expect drag_slowly(tab, from, to)
  }
}

// Whether these heights, from the left edge on, are within so many centimeters of a straight line.
fn is_straight(heights: [Int], at_edge: Int, rise: Int, within: Int) -> Bool {
  for column, height in heights {
    if (height - (at_edge + rise * column)).abs() > within { return false }
  }

  true
}

test "a track that runs off the side is straight" {
  set_time_limit(120s)
  tab = plate_with([])
  sweep(tab, "Track", (200, 100), (-32, 42))
  expect saved_lines(tab) == [(0, 200, 50, 100)]
  expect is_straight(saved_scene(tab).tracks[0].rails.map(rail => Int(rail)), 5000, 25, 25)
}

// Ground is craggy, and so is moved up to 2 m sideways.
test "ground that runs off the side has no spike" {
  set_time_limit(120s)
  tab = plate_with([])
  sweep(tab, "Ground", (100, 20), (-30, 85))
  ground = saved_scene(tab).valley.ground[..100].map(height => Int(height))
  expect (ground[0] - 7000).abs() <= 50 and is_straight(ground, 7000, -50, 125)
}

test "a line that's altered off the side has no hook" {
  set_time_limit(120s)
  tab = plate_with([(0, 239, 60)])
  sweep(tab, "Alter", (100, 60), (-30, 86))
  expect is_straight(saved_scene(tab).tracks[0].rails[..85].map(rail => Int(rail)), 8000, -20, 25)
}

test "Cut stops at the side of the frame on a magnified plate" {
  set_time_limit(120s)
  tab = plate_with([(0, 239, 60)])
  tab.click("Zoom in")
  draw(tab, "Cut", [(100, 60), (43, 60)])
  expect saved_lines(tab) == [(0, 59, 60, 60), (101, 239, 60, 60)]
}

test "ground that's drawn over the top of the frame is unbroken, and 128 m high" {
  set_time_limit(120s)
  tab = plate_with([])
  draw(tab, "Ground", [(60, 20), (100, 140), (140, 140), (180, 20)])
  ground = saved_scene(tab).valley.ground
  expect ground[110..131].all(height => height == 12800)
  for column in 60..180 { expect (ground[column + 1] - ground[column]).abs() <= 600 }
}

// In meters, from the bottom left of the plate.
type Point = (F64, F64)

// What the frame shows of the plate.
data Bounds { left: F64, right: F64, bottom: F64, top: F64 }

// Each press of Zoom in halves what's shown, about the middle. The window leaves room on each side.
fn zoom_in(tab: BrowserTab, presses: Int) -> Bounds {
  tab.resize(2000, 700)
  for _ in 0..presses { tab.click("Zoom in") }
  (across, up) = (120.0 / F64(2.pow(presses)), 67.5 / F64(2.pow(presses)))
  Bounds { left: 120.0 - across, right: 120.0 + across, bottom: 67.5 - up, top: 67.5 + up }
}

// It starts in the frame, and each of its moves may end beyond any side. The window has only a
// little room above and below it, and the pointer has to stay in the window.
fn wandering_path(edit rng: random.Rng, shown: Bounds) -> List<(Int, Int)> {
  var path = List<(Int, Int)>()
  for spread in [0.9, 1.5, 1.5, 1.5, 1.5, 1.5] {
    x = 120.0 + (rng.float() - 0.5) * spread * (shown.right - shown.left)
    y = 67.5 + (rng.float() - 0.5) * spread * (shown.top - shown.bottom)
    room = 0.05 * (shown.top - shown.bottom)
    path.push(
      (x.to_int_clamped(), y.clamp(shown.bottom - 3.0 * room, shown.top + room).to_int_clamped())
    )
  }

  path
}

// Points along the pointer's way, under a meter apart.
fn passed(path: [(Int, Int)]) -> List<Point> {
  var points = List<Point>()
  for at in 1..path.size {
    ((x1, y1), (x2, y2)) = (path[at - 1], path[at])
    steps = 2 * ((x2 - x1).abs() + (y2 - y1).abs()) + 1
    for step in 0..=steps {
      share = F64(step) / F64(steps)
      points.push((F64(x1) + 0.5 + F64(x2 - x1) * share, F64(y1) + F64(y2 - y1) * share))
    }
  }

  points
}

// Drags along the path, and gives the stroke that the pencil shows. Nothing is changed.
fn penciled(tab: BrowserTab, tool: Str, path: [(Int, Int)]) -> List<Point> {
  start_drawing(tab, tool, path)
  var points = List<Point>()
  for piece in 1..=tab.count(css(".pencil")) {
    text =
      tab.attribute(css(":nth-child({piece} of .pencil)"), "points") else panic("it has points")
    numbers = text.split(' ').list().map(word => number(word) / 100.0)
    points += numbers.chunks(2).map(pair => (pair[0], 135.0 - pair[1]))
  }

  tab.press("escape")
  tab.pointer_up()
  points
}

// The points that have none of the others near. A stroke goes by whole columns, and so may be a
// meter and a half to one side.
fn strays(points: [Point], others: [Point]) -> List<Point> {
  points.filter(
    ((x, y)) => not others.any(other => other.0.is_near(x, 1.5) and other.1.is_near(y, 1.0))
  )
}

test "Rub out's stroke is just the part of the pointer's path that's inside the frame" {
  set_time_limit(240s)
  tab = plate_with([])
  presses = each(0, 1, 2)
  shown = zoom_in(tab, presses)
  var rng = random.new(u64(presses))
  for _ in 0..12 {
    path = wandering_path(edit rng, shown)
    inside = passed(path)
      .filter(((x, y)) => shown.left <= x <= shown.right and shown.bottom <= y <= shown.top)
    stroke = penciled(tab, "Rub out", path)
    expect strays(stroke, inside).first() is none
    expect strays(inside, stroke).first() is none
  }
}

test "any other stroke is the pointer's path between the frame's sides, held at its top and bottom" {
  set_time_limit(240s)
  tab = plate_with([])
  presses = each(0, 1, 2)
  shown = zoom_in(tab, presses)
  var rng = random.new(u64(10 + presses))
  (lowest, highest) = (max(shown.bottom, 2.0), min(shown.top, 128.0))
  for tool in ["Ground", "River", "Track", "Alter", "Cut", "Ground", "Track", "Alter"] {
    path = wandering_path(edit rng, shown)
    between = passed(path).filter(point => shown.left <= point.0 <= shown.right)
    held = between.map(((x, y)) => (x, y.clamp(lowest, highest)))
    stroke = penciled(tab, tool, path)
    expect strays(stroke, held).first() is none
    expect strays(held, stroke).first() is none
  }
}
