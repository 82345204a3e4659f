import test_tabs { BrowserTab, css }
import ./hand { draw, open_blank_plate, plate_with, saved_scene }
import ./readback { caption, marks, messages }

with test_tabs

fn rows(tab: BrowserTab) -> List<Text> {
  tab.texts(css(".report tbody :is(th, td)")).chunks(5).map(row => row.join(" | "))
}

test "a blank plate says what to do" {
  tab = open_blank_plate()
  expect caption(tab) == "A valley that is waiting for its railway"
  expect tab.is_visible("Nothing is built yet. Draw a track across the plate.")
}

// A pier 46 m high costs 220, so 60 m is cheapest in four bays: 1560, against 1640 or 1600.
test "the caption and the report count what was built" {
  tab = open_blank_plate()
  draw(tab, "River", [(150, 14), (179, 14)])
  draw(tab, "Track", [(20, 60), (79, 60)])
  draw(tab, "Track", [(130, 16), (199, 16)])
  draw(tab, "Track", [(90, 5), (119, 5)])
  draw(tab, "Track", [(160, 90), (169, 90)])
  expect caption(tab)
    == "170 meters of tramway, with 8 arches in 2 tiers, 2 iron girders, 2 embankments and 1 tunnel"
  expect (marks(tab, "keystone").size, marks(tab, "girder").size) == (8, 2)
  expect rows(tab) == [
    "Span | 1 | 20 | 60 | Up to 46 m high, with 5 piers and 8 arches",
    "Embankment | 2 | 130 | 20 | Up to 2 m high",
    "Span | 2 | 150 | 30 | Up to 3 m high, with 1 iron girder",
    "Embankment | 2 | 180 | 20 | Up to 2 m high",
    "Tunnel | 3 | 90 | 30 | Up to 9 m deep",
    "Span | 4 | 160 | 10 | Up to 77 m high, with 1 iron girder and 2 balloons",
  ]
}

test "a short line at a long one's height hangs from balloons, and still does after a reload" {
  set_time_limit(120s)
  tab = open_blank_plate()
  draw(tab, "Track", [(0, 60), (239, 60)])
  draw(tab, "Track", [(40, 60), (200, 60)])
  for _ in 0..2 {
    expect caption(tab) == "401 meters of tramway, with 32 arches in 2 tiers and 1 iron girder"
    expect rows(tab) == [
      "Span | 1 | 0 | 240 | Up to 46 m high, with 17 piers and 32 arches",
      "Span | 2 | 40 | 161 | Up to 46 m high, with 1 iron girder and 2 balloons",
    ]
    tab.reload()
  }
}

test "on a phone, a row of the report takes three lines at most, and shows every figure" {
  set_time_limit(120s)
  tab = open_blank_plate()
  draw(tab, "River", [(15, 14), (20, 14)])
  draw(tab, "River", [(100, 14), (139, 14)])
  draw(tab, "River", [(220, 14), (225, 14)])
  draw(tab, "Track", [(17, 128), (222, 128)])
  draw(tab, "Track", [(105, 16), (160, 16)])

  // These are about the longest notes, and the longest name of a stretch.
  wide = rows(tab)
  expect wide[0].ends_with("3 iron girders and 2 balloons") and wide[2].starts_with("Embankment")
  tab.resize(390, 800)
  expect rows(tab) == wide and not tab.overflows_horizontally(css("html"))
  cells = tab.bounding_boxes(css(".report tbody td"))
  for row in cells.chunks(5) {
    (line, notes) = (row[0].height, row[4])
    expect line < 22.0 and notes.y + notes.height - row[0].y <= 3.0 * line + 1.0
    for at in 1..5 {
      expect not row[at].overlaps(row[at - 1]) and row[at].x + row[at].width <= 390.0
    }
  }
}

test "ground is never drawn lower than 6 m, and the report measures from there" {
  set_time_limit(120s)
  tab = plate_with([])
  draw(tab, "Ground", [(100, 2), (140, 2)])
  ground = saved_scene(tab).valley.ground
  expect ground[100..141].all(height => height == 600)
  expect [86, 93, 147, 154].map(column => ground[column]) == [1400, 1000, 1000, 1400]
  draw(tab, "Track", [(105, 30), (135, 30)])
  expect rows(tab) == ["Span | 1 | 105 | 31 | Up to 24 m high, with 4 piers and 3 arches"]
}

test "ground that's drawn in a river shows only once the river is rubbed out" {
  set_time_limit(120s)
  tab = plate_with([])
  draw(tab, "River", [(100, 14), (139, 14)])
  draw(tab, "Track", [(0, 40), (239, 40)])
  bridged = "240 meters of tramway, with 16 arches and 1 iron girder"
  expect caption(tab) == bridged
  draw(tab, "Ground", [(115, 60), (124, 60)])
  expect caption(tab) == bridged and messages(tab) == ""
  draw(tab, "Rub out", [(120, 10)])
  expect caption(tab) == "240 meters of tramway, with 18 arches, 2 embankments and 1 tunnel"
  expect rows(tab).any(row => row.starts_with("Tunnel | 1 | 109 | 22 |"))
}

test "a report of 31 stretches has 25 on its first page, and six on its second" {
  set_time_limit(120s)
  tab = plate_with([])
  for column in 15..=225 by 15 { draw(tab, "River", [(column, 14)]) }
  draw(tab, "Track", [(0, 16), (239, 16)])
  expect caption(tab) == "240 meters of tramway, with 15 iron girders and 16 embankments"
  expect rows(tab).size == 25
  tab.click("Next page")
  rest = rows(tab)
  expect rest.size == 6 and rest[0].starts_with("Span | 1 | 193 | 5 |")
  expect rest[5].starts_with("Embankment | 1 | 228 | 12 |")
}

test "a line across a deep valley with a river is a viaduct of three tiers" {
  set_time_limit(120s)
  tab = plate_with([])
  draw(tab, "Ground", [(0, 80), (40, 80), (100, 20), (140, 20), (200, 80), (239, 80)])
  draw(tab, "River", [(110, 20), (125, 20)])
  draw(tab, "Track", [(0, 82), (239, 82)])
  expect caption(tab) == "240 meters of tramway, with 21 arches in 3 tiers and 2 embankments"
  expect rows(tab)[1] == "Span | 1 | 42 | 158 | Up to 63 m high, with 11 piers and 21 arches"
}
