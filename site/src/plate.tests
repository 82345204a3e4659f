import test_tabs { BoundingBox, BrowserTab, css, open_tab }
import ./hand { draw, open_blank_plate, open_plate }
import ./readback { caption, marks }

with test_tabs

test "the ground and the water are engraved at the heights that were drawn" {
  tab = open_blank_plate()
  draw(tab, "Ground", [(150, 70), (200, 70)])
  draw(tab, "River", [(40, 90), (59, 90)])
  expect marks(tab, "earth").map(mark => mark.top) == [70.0]
  expect marks(tab, "water").map(mark => mark.top) == [13.5]
  surface = marks(tab, "ripple").filter(mark => mark.top == 13.5)
  expect surface[0].left == 40.0 and surface.all(mark => mark.right <= 60.0)
}

test "piers go from the ground to the rails, with a keystone midway in each tier" {
  tab = open_blank_plate()
  draw(tab, "Track", [(20, 60), (49, 60)])
  pilasters = marks(tab, "pilaster")
  for x in [20.0, 35.0, 50.0] {
    stones = pilasters.filter(mark => mark.middle().round() == x)
    expect stones.any(mark => mark.bottom <= 14.0) and stones.any(mark => mark.top >= 60.0)
  }

  keystones = marks(tab, "keystone").map(mark => (mark.middle().round_to(1), mark.bottom.round()))
  expect keystones == [(27.5, 58.0), (27.5, 38.0), (42.5, 58.0), (42.5, 38.0)]
}

// The paths on one of the page's sheets, from the back to the front. A tram's aren't among them.
fn paths_on(tab: BrowserTab, sheet: Str) -> List<Text> {
  List.filled_by(tab.count(css("{sheet} > path")), at => {
    tab.attribute(css("{sheet} > path:nth-of-type({at + 1})"), "d") else panic("a layer has a path")
  })
}

// The engraving's own tests look at the print, and this carries what they find over to the page.
test "the page has the print's layers, in the same order" {
  set_time_limit(120s)
  tab = open_tab("/")
  open_plate(tab, "Rival companies")
  tab.click("Save a print")
  var shown = List<Text>(), printed = List<Text>()
  for place in 1..=tab.count(css(".plate > *")) {
    sheet = ".plate > :nth-child({place})"
    shown += paths_on(tab, sheet) + paths_on(tab, "{sheet} > svg")
  }

  file = tab.downloads()[0].text()
  for piece in file.split_text("<g ") {
    outside_trams = piece.cut_text("</g>").1 else piece
    for tag in outside_trams.split_text("<path d='").list()[1..] { printed.push(tag.cut('\'').0) }
  }

  expect shown.size > 100 and shown == printed
}

fn is_inside(inner: BoundingBox, outer: BoundingBox) -> Bool {
  outer.x <= inner.x <= outer.x + outer.width - inner.width
    and outer.y <= inner.y <= outer.y + outer.height - inner.height
}

test "six signboards are whole, apart and in front of the mist, and can be read on a phone" {
  set_time_limit(240s)
  tab = open_blank_plate()
  tab.click("Stop the tram")
  for number in 1..=6 {
    draw(tab, "Track", [(0, 20 * number), (239, 20 * number)])
    expect tab.count(css(".mist ~ svg .signboard")) == if number == 1 { 0 } else { number }
  }

  draw(tab, "Cut", [(100, 60), (139, 60)])
  expect tab.is_visible("The valley has room for six lines. Rub one out first.")
  for (width, height) in [(1280, 800), (390, 800), (740, 360)] {
    tab.resize(width, height)
    expect tab.texts(css(".signboard")) == ["1", "2", "3", "4", "5", "6"]
    plate = tab.bounding_box(css(".plate"))
    squares = tab.bounding_boxes(css(".signboard rect:first-child"))
    for place, digit in tab.bounding_boxes(css(".signboard text")) {
      expect digit.height >= 14.0 and digit.width < squares[place].width
      expect is_inside(squares[place], plate)
      expect not squares[..place].any(other => other.overlaps(squares[place]))
      expect place == 0 or squares[place].y < squares[place - 1].y
    }
  }
}

test "a cut sample's lines are kept and numbered on the page, but not in the print" {
  set_time_limit(120s)
  tab = open_tab("/")
  expect tab.count(css(".signboard")) == 0
  draw(tab, "Cut", [(100, 81), (125, 83)])
  draw(tab, "Track", [(0, 120), (239, 120)])
  for _ in 0..2 {
    expect tab.texts(css(".signboard")) == ["1", "2", "3"]
    expect caption(tab).contains("454 meters")
    tab.reload()
  }

  // The print's only text is its caption, and its only rectangles are its paper and its frame.
  tab.click("Save a print")
  file = tab.downloads()[0].text()
  expect ["<text", "<rect", "<polyline"].map(tag => file.split_text(tag).list().size - 1)
    == [1, 2, 0]
}
