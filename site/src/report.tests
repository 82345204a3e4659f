import test_tabs { BrowserTab, css }
import ./hand { draw, open_blank_plate }
import ./readback { marks }

with test_tabs

fn rows(tab: BrowserTab) -> List<Text> {
  tab.texts(css(".report tbody :is(th, td)")).chunks(5).map(row => row.join(" | "))
}

test "a blank plate says what to do" {
  tab = open_blank_plate()
  expect tab.texts(css("figcaption")) == ["A valley that is waiting for its railway"]
  expect tab.is_visible("Nothing is built yet. Draw a track across the plate.")
}

// A pier 46 m high costs 220, so 60 m is cheapest in four bays: 1560, against 1640 or 1600.
test "the caption and the report count what was built" {
  tab = open_blank_plate()
  draw(tab, "River", [(150, 14), (179, 14)])
  draw(tab, "Track", [(20, 60), (79, 60)])
  draw(tab, "Track", [(130, 16), (199, 16)])
  draw(tab, "Track", [(90, 5), (119, 5)])
  draw(tab, "Track", [(160, 90), (169, 90)])
  expect tab.texts(css("figcaption")) == [
    "170 meters of tramway, with 8 arches in 2 tiers, 2 iron girders, 2 embankments and 1 tunnel",
  ]
  expect (marks(tab, "keystone").size, marks(tab, "girder").size) == (8, 2)
  expect rows(tab) == [
    "Span | 1 | 20 | 60 | Up to 46 m high, with 5 piers and 8 arches",
    "Embankment | 2 | 130 | 20 | Up to 2 m high",
    "Span | 2 | 150 | 30 | Up to 3 m high, with 1 iron girder",
    "Embankment | 2 | 180 | 20 | Up to 2 m high",
    "Tunnel | 3 | 90 | 30 | Up to 9 m deep",
    "Span | 4 | 160 | 10 | Up to 77 m high, with 1 iron girder and 2 balloons",
  ]
}

test "a short line at a long one's height hangs from balloons, and still does after a reload" {
  set_time_limit(120s)
  tab = open_blank_plate()
  draw(tab, "Track", [(0, 60), (239, 60)])
  draw(tab, "Track", [(40, 60), (200, 60)])
  for _ in 0..2 {
    expect tab.texts(css("figcaption"))
      == ["401 meters of tramway, with 32 arches in 2 tiers and 1 iron girder"]
    expect rows(tab) == [
      "Span | 1 | 0 | 240 | Up to 46 m high, with 17 piers and 32 arches",
      "Span | 2 | 40 | 161 | Up to 46 m high, with 1 iron girder and 2 balloons",
    ]
    tab.reload()
  }
}

test "on a phone, a row of the report takes three lines at most, and shows every figure" {
  set_time_limit(120s)
  tab = open_blank_plate()
  draw(tab, "River", [(15, 14), (20, 14)])
  draw(tab, "River", [(100, 14), (139, 14)])
  draw(tab, "River", [(220, 14), (225, 14)])
  draw(tab, "Track", [(17, 128), (222, 128)])
  draw(tab, "Track", [(105, 16), (160, 16)])

  // These are about the longest notes, and the longest name of a stretch.
  wide = rows(tab)
  expect wide[0].ends_with("3 iron girders and 2 balloons") and wide[2].starts_with("Embankment")
  tab.resize(390, 800)
  expect rows(tab) == wide and not tab.overflows_horizontally(css("html"))
  cells = tab.bounding_boxes(css(".report tbody td"))
  for row in cells.chunks(5) {
    (line, notes) = (row[0].height, row[4])
    expect line < 22.0 and notes.y + notes.height - row[0].y <= 3.0 * line + 1.0
    for at in 1..5 {
      expect not row[at].overlaps(row[at - 1]) and row[at].x + row[at].width <= 390.0
    }
  }
}
