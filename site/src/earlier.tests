// The list of earlier drawings.
import test_tabs { BrowserTab, css }
import ./hand { draw, open_plate, open_window, saved_lines }

with test_tabs

fn title(place: Int) -> Text {
  if place == 0 { "Your last drawing" } else { "{place + 1} drawings ago" }
}

fn count_listed(tab: BrowserTab) -> Int {
  tab.click("New plate")
  count = tab.texts(css("[role=menuitem]")).count(item => item.contains("drawing"))
  tab.press("escape")
  count
}

// Drawings A to F have one track each, at heights of 20 to 70 m. F is left on the plate.
fn six_drawings() -> BrowserTab {
  tab = open_window(1400, 900)
  for height in 20..=70 by 10 {
    open_plate(tab, "A blank plate")
    draw(tab, "Track", [(40, height), (60, height)])
  }

  tab
}

fn on_the_plate(tab: BrowserTab) -> Text { "{Char(u8(63 + saved_lines(tab)[0].2 / 10))}" }

// Reads the list by opening each drawing in turn. That brings the one before it to the front, so
// the later ones keep their places.
fn tour(tab: BrowserTab) -> Text {
  var letters = ""
  for place in 0..count_listed(tab) {
    open_plate(tab, title(place))
    letters.add(on_the_plate(tab))
  }

  letters
}

test "opening the oldest of five drawings lists the one that it replaced, and the other four" {
  set_time_limit(120s)
  tab = six_drawings()
  open_plate(tab, "5 drawings ago")
  expect on_the_plate(tab) == "A" and tour(tab) == "FEDCB"
}

test "a look at the oldest of five drawings loses none, whichever way you go back" {
  set_time_limit(120s)
  tab = six_drawings()
  open_plate(tab, "5 drawings ago")
  if each(false, true) { tab.click("Undo") } else { open_plate(tab, "Your last drawing") }
  tab.reload()
  expect on_the_plate(tab) == "F" and tour(tab) == "AEDCB"
}
