// The page's fit on a phone.
import test_tabs { css, open_tab }
import ./hand { draw, open_blank_plate, surface }
import ./readback { rows }

with test_tabs

test "the page fits a phone, either way up" {
  tab = open_tab("/")
  for (width, height) in [(360, 740), (740, 360)] {
    tab.resize(width, height)
    expect not tab.overflows_horizontally(css("html"))
  }
}

test "all seven tools fit across a phone, and none of their hints moves the plate" {
  tab = open_tab("/")
  tab.resize(390, 800)
  tools = tab.texts(css(".tools button"))
  expect tools == ["Ground", "River", "Track", "Alter", "Cut", "Rub out", "Look"]
  buttons = tab.bounding_boxes(css(".tools button"))
  plate = tab.bounding_box(surface())
  var hints = Set<Text>()
  for place, button in buttons {
    expect button.y == buttons[0].y and button.width >= 40.0 and button.x + button.width <= 390.0
    expect not tab.overflows_horizontally(tools[place])
    tab.click(tools[place])
    expect tab.bounding_box(surface()) == plate
    hints.add(tab.texts(css(".hint"))[0])
  }

  expect hints.size == 7 and not tab.overflows_horizontally(css("html"))
}

test "on a phone, a row of the report takes three lines at most, and shows every figure" {
  set_time_limit(120s)
  tab = open_blank_plate()
  draw(tab, "River", [(15, 14), (20, 14)])
  draw(tab, "River", [(100, 14), (139, 14)])
  draw(tab, "River", [(220, 14), (225, 14)])
  draw(tab, "Track", [(17, 128), (222, 128)])
  draw(tab, "Track", [(105, 16), (160, 16)])

  // These are about the longest notes, and the longest name of a stretch.
  wide = rows(tab)
  expect wide[0].ends_with("3 iron girders and 2 balloons") and wide[2].starts_with("Embankment")
  tab.resize(390, 800)
  expect rows(tab) == wide and not tab.overflows_horizontally(css("html"))
  cells = tab.bounding_boxes(css(".report tbody td"))
  for row in cells.chunks(5) {
    (line, notes) = (row[0].height, row[4])
    expect line < 22.0 and notes.y + notes.height - row[0].y <= 3.0 * line + 1.0
    for at in 1..5 {
      expect not row[at].overlaps(row[at - 1]) and row[at].x + row[at].width <= 390.0
    }
  }
}
