// Reads the words and the engraving back from the page.
import test_tabs { BrowserTab, css }

// One mark and its bounds, in meters from the bottom left of the plate.
pub data Mark { corners: List<(F64, F64)>, left: F64, right: F64, bottom: F64, top: F64 }

pub fn Mark.middle(self) -> F64 { (@left + @right) / 2.0 }

// A line from a point inside crosses the outline an odd number of times.
pub fn Mark.encloses(self, x: F64, y: F64) -> Bool {
  if not (@left <= x <= @right and @bottom <= y <= @top) { return false }

  var is_inside = false
  for i, (x1, y1) in @corners {
    (x2, y2) = @corners[(i + 1) % @corners.size]
    if (y1 > y) != (y2 > y) and x < x1 + (x2 - x1) * (y - y1) / (y2 - y1) {
      is_inside = not is_inside
    }
  }

  is_inside
}

pub fn caption(tab: BrowserTab) -> Text { tab.texts(css("figcaption")).join("") }

// The report's page of stretches, with a bar between cells.
pub fn rows(tab: BrowserTab) -> List<Text> {
  tab.texts(css(".report tbody :is(th, td)")).chunks(5).map(row => row.join(" | "))
}

// All that the page's toasts say.
pub fn messages(tab: BrowserTab) -> Text { tab.texts(css(".toasts")).join("") }

// The two ends of each highlighted line, in the picture's own units.
pub fn highlights(tab: BrowserTab) -> List<Text> {
  List.filled_by(tab.count(css(".highlight")), at => {
    points = tab.attribute(css(".highlight:nth-of-type({at + 1})"), "points") else ""
    numbers = points.split(' ').list()
    "{numbers[..2].join(",")} to {numbers[numbers.size - 2..].join(",")}"
  })
}

// Where the first line's tram is, and how it leans, as the page has written that.
pub fn tram_transform(tab: BrowserTab) -> Text {
  tab.attribute(css(".tram:first-of-type"), "transform") else panic("a tram is placed")
}

// Where its wheels are, in meters.
pub fn tram_place(tab: BrowserTab) -> (F64, F64) {
  transform = tram_transform(tab)
  words = transform.replace("(", " ").replace(")", " ").split(' ').list()
  (number(words[1]) / 100.0, 135.0 - number(words[2]) / 100.0)
}

pub fn marks(tab: BrowserTab, ink: Str) -> List<Mark> {
  layer = css(".ink-{ink}")
  if tab.count(layer) == 0 { return [] }
  marks_in(tab.attribute(layer, "d") else panic("a layer has a path"))
}

// Where each pier's stones are, to the nearest meter.
pub fn piers(tab: BrowserTab) -> List<F64> {
  marks(tab, "pilaster").map(mark => mark.middle().round())
}

pub fn marks_in(path: Str) -> List<Mark> {
  path.split('M').list()[1..].map(outline => read_mark(outline))
}

fn read_mark(outline: Str) -> Mark {
  var mark = Mark { corners: [], left: 999.0, right: -999.0, bottom: 999.0, top: -999.0 }
  for point in outline.replace("Z", "").split('L') {
    (across, some(down)) = point.cut(' ') else panic("a point has two numbers")
    (x, y) = (number(across) / 100.0, (13500.0 - number(down)) / 100.0)
    mark.corners.push((x, y))
    mark.left = min(mark.left, x)
    mark.right = max(mark.right, x)
    mark.bottom = min(mark.bottom, y)
    mark.top = max(mark.top, y)
  }

  mark
}

// The left and the right edge of each.
pub fn edges(found: [Mark]) -> List<(F64, F64)> { found.map(mark => (mark.left, mark.right)) }

// The stones of one arch, from left to right.
pub data Ring { left: List<Mark>, keystone: Mark, right: List<Mark> }

// Sorts the stones into arches by the joints that they share, with no help from the plan.
pub fn rings(keystones: [Mark], stones: [Mark]) -> List<Ring> {
  var found = List<Ring>(), next = 0
  for keystone in keystones {
    left = unbroken(stones[next..])
    right = unbroken(stones[next + left.size..])
    next += left.size + right.size
    found.push(Ring { left, keystone, right })
  }

  if next != stones.size { panic("a stone is in no arch") }
  found
}

// The first stone, and all that follow it with no gap.
fn unbroken(stones: [Mark]) -> List<Mark> {
  var size = 1
  while size < stones.size and stones[size - 1].joins(stones[size]) { size += 1 }
  stones[..size]
}

// This compares the inner corners, since a keystone stands proud of its neighbors' outer ones.
fn Mark.joins(self, next: Mark) -> Bool { @corners[3] == next.corners[0] }

// The inner corners that the arch stands on.
pub fn Ring.feet(self) -> ((F64, F64), (F64, F64)) {
  (@left[0].corners[0], @right[@right.size - 1].corners[3])
}

// The keystone is in the middle, between two sides that have as many stones and stand level.
pub fn Ring.is_balanced(self) -> Bool {
  (first, last) = @feet()
  @left.size == @right.size
    and @left[@left.size - 1].joins(@keystone)
    and @keystone.joins(@right[0])
    and first.1 == last.1
    and (first.0 + last.0).is_near(2.0 * @keystone.middle(), 0.05)
}

pub fn number(text: Str) -> F64 { text.to_float() else panic("that isn't a number") }
