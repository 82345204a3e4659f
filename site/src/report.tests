// The caption and the report.
import test_tabs
import ./hand { draw, open_blank_plate, plate_with }
import ./readback { caption, marks, rows }

with test_tabs

test "a blank plate says what to do" {
  tab = open_blank_plate()
  expect caption(tab) == "A valley that is waiting for its railway"
  expect tab.is_visible("Nothing is built yet. Draw a track across the plate.")
}

// A pier 46 m high costs 220, so 60 m is cheapest in four bays: 1560, against 1640 or 1600.
test "the caption and the report count what was built" {
  tab = open_blank_plate()
  draw(tab, "River", [(150, 14), (179, 14)])
  draw(tab, "Track", [(20, 60), (79, 60)])
  draw(tab, "Track", [(130, 16), (199, 16)])
  draw(tab, "Track", [(90, 5), (119, 5)])
  draw(tab, "Track", [(160, 90), (169, 90)])
  expect caption(tab)
    == "170 meters of tramway, with 8 arches in 2 tiers, 2 iron girders, 2 embankments and 1 tunnel"
  expect (marks(tab, "keystone").size, marks(tab, "girder").size) == (8, 2)
  expect rows(tab) == [
    "Span | 1 | 20 | 60 | Up to 46 m high, with 5 piers and 8 arches",
    "Embankment | 2 | 130 | 20 | Up to 2 m high",
    "Span | 2 | 150 | 30 | Up to 3 m high, with 1 iron girder",
    "Embankment | 2 | 180 | 20 | Up to 2 m high",
    "Tunnel | 3 | 90 | 30 | Up to 9 m deep",
    "Span | 4 | 160 | 10 | Up to 77 m high, with 1 iron girder and 2 balloons",
  ]
}

test "a short line at a long one's height hangs from balloons, and still does after a reload" {
  set_time_limit(120s)
  tab = open_blank_plate()
  draw(tab, "Track", [(0, 60), (239, 60)])
  draw(tab, "Track", [(40, 60), (200, 60)])
  for _ in 0..2 {
    expect caption(tab) == "401 meters of tramway, with 32 arches in 2 tiers and 1 iron girder"
    expect rows(tab) == [
      "Span | 1 | 0 | 240 | Up to 46 m high, with 17 piers and 32 arches",
      "Span | 2 | 40 | 161 | Up to 46 m high, with 1 iron girder and 2 balloons",
    ]
    tab.reload()
  }
}

test "a report of 31 stretches has 25 on its first page, and six on its second" {
  set_time_limit(120s)
  tab = plate_with([])
  for column in 15..=225 by 15 { draw(tab, "River", [(column, 14)]) }
  draw(tab, "Track", [(0, 16), (239, 16)])
  expect caption(tab) == "240 meters of tramway, with 15 iron girders and 16 embankments"
  expect rows(tab).size == 25
  tab.click("Next page")
  rest = rows(tab)
  expect rest.size == 6 and rest[0].starts_with("Span | 1 | 193 | 5 |")
  expect rest[5].starts_with("Embankment | 1 | 228 | 12 |")
}

test "a line across a deep valley with a river is a viaduct of three tiers" {
  set_time_limit(120s)
  tab = plate_with([])
  draw(tab, "Ground", [(0, 80), (40, 80), (100, 20), (140, 20), (200, 80), (239, 80)])
  draw(tab, "River", [(110, 20), (125, 20)])
  draw(tab, "Track", [(0, 82), (239, 82)])
  expect caption(tab) == "240 meters of tramway, with 21 arches in 3 tiers and 2 embankments"
  expect rows(tab)[1] == "Span | 1 | 42 | 158 | Up to 63 m high, with 11 piers and 21 arches"
}
