import test_tabs { BrowserTab, css, open_tab }
import ./hand { draw, open_blank_plate }

with test_tabs

fn caption(tab: BrowserTab) -> Text { tab.texts(css("figcaption")).join("") }

test "a drawing is still there after a reload, and so is an Undo" {
  tab = open_blank_plate()
  draw(tab, "Track", [(40, 16), (89, 16)])
  draw(tab, "Track", [(100, 5), (119, 5)])
  tab.click("Undo")
  tab.reload()
  expect caption(tab) == "50 meters of tramway, with 1 embankment"
}

test "two tabs share a plate, and neither can undo the other's work" {
  (first, second) = (open_blank_plate(), open_tab("/"))
  expect first.is_enabled("Undo")
  second.click("New plate")
  second.click("The estuary")
  expect caption(first).contains("1 iron girder") and first.is_disabled("Undo")
}

test "a damaged save gives way to the first plate" {
  tab = open_tab("/")
  usual = caption(tab)
  tab.store(:local, "scene", `{"valley":{"ground":[1],"wet":[true]},"tracks":[]}`)
  tab.reload()
  expect caption(tab) == usual
}

test "drawing goes on when the browser's storage is full" {
  tab = open_tab("/")
  tab.set_storage_full(true)
  tab.click("New plate")
  tab.click("The estuary")
  expect caption(tab).contains("1 iron girder")
}

test "a print has the stones and the caption that the page shows" {
  tab = open_tab("/")
  tab.click("New plate")
  tab.click("Rival companies")
  tab.click("Save a print")
  expect tab.downloads().map(file => file.name) == ["viaduct.svg"]
  printed = tab.downloads()[0].text()
  expect printed.contains(caption(tab))
  for ink in ["keystone", "girder", "bore", "water"] {
    expect printed.contains(tab.attribute(css(".ink-{ink}"), "d") else panic("a layer has a path"))
  }
}

test "clicking at random breaks nothing" {
  set_time_limit(120s)
  tab = open_tab("/")
  tab.set_frame_rate(2)
  tab.run_random_steps(60)
}
