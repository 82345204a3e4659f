// Save a print, as it's used on the page.
import test_tabs { BrowserTab, css, open_tab }
import ./hand { draw, open_plate, surface }
import ./readback { caption, highlights }

with test_tabs

test "a print has the stones and the caption that the page shows" {
  tab = open_tab("/")
  open_plate(tab, "Rival companies")
  tab.click("Save a print")
  expect tab.downloads().map(file => file.name) == ["viaduct.svg"]
  printed = tab.downloads()[0].text()
  expect printed.contains(caption(tab))
  for ink in ["keystone", "girder", "bore", "water"] {
    expect printed.contains(tab.attribute(css(".ink-{ink}"), "d") else panic("a layer has a path"))
  }
}

// The paths on one of the page's sheets, from the back to the front. A tram's aren't among them.
fn paths_on(tab: BrowserTab, sheet: Str) -> List<Text> {
  List.filled_by(tab.count(css("{sheet} > path")), at => {
    tab.attribute(css("{sheet} > path:nth-of-type({at + 1})"), "d") else panic("a layer has a path")
  })
}

// The engraving's own tests look at the print, and this carries what they find over to the page.
test "the page has the print's layers, in the same order" {
  set_time_limit(120s)
  tab = open_tab("/")
  open_plate(tab, "Rival companies")
  tab.click("Save a print")
  var shown = List<Text>(), printed = List<Text>()
  for place in 1..=tab.count(css(".plate > *")) {
    sheet = ".plate > :nth-child({place})"
    shown += paths_on(tab, sheet) + paths_on(tab, "{sheet} > svg")
  }

  file = tab.downloads()[0].text()
  for piece in file.split_text("<g ") {
    outside_trams = piece.cut_text("</g>").1 else piece
    for tag in outside_trams.split_text("<path d='").list()[1..] { printed.push(tag.cut('\'').0) }
  }

  expect shown.size > 100 and shown == printed
}

test "a cut sample's lines are kept and numbered on the page, but not in the print" {
  set_time_limit(120s)
  tab = open_tab("/")
  expect tab.count(css(".signboard")) == 0
  draw(tab, "Cut", [(100, 81), (125, 83)])
  draw(tab, "Track", [(0, 120), (239, 120)])
  for _ in 0..2 {
    expect tab.texts(css(".signboard")) == ["1", "2", "3"]
    expect caption(tab).contains("454 meters")
    tab.reload()
  }

  // The print's only text is its caption, and its only rectangles are its paper and its frame.
  tab.click("Save a print")
  file = tab.downloads()[0].text()
  expect ["<text", "<rect", "<polyline"].map(tag => file.split_text(tag).list().size - 1)
    == [1, 2, 0]
}

test "a print that's saved during a stroke has no highlight" {
  tab = open_tab("/")
  tab.click("Stop the tram")
  tab.click("Save a print")
  tab.press_in(surface(), "c")
  for _ in 0..12 { tab.press("down") }
  tab.press("space")
  expect highlights(tab).size == 1
  tab.fire_event("Save a print", "click")
  expect highlights(tab).size == 1 and tab.downloads()[1].text() == tab.downloads()[0].text()
}
