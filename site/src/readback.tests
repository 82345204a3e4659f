// Reads the engraving back from the page.
import test_tabs { BrowserTab, css }

// The bounds of one mark, in meters from the bottom left of the plate.
pub data Mark { left: F64, right: F64, bottom: F64, top: F64 }

pub fn Mark.middle(self) -> F64 { (@left + @right) / 2.0 }

pub fn marks(tab: BrowserTab, ink: Str) -> List<Mark> {
  layer = css(".ink-{ink}")
  if tab.count(layer) == 0 { return [] }
  path = tab.attribute(layer, "d") else panic("a layer has a path")
  path.split('M').list()[1..].map(outline => bounds(outline))
}

fn bounds(outline: Str) -> Mark {
  var mark = Mark { left: 999.0, right: -999.0, bottom: 999.0, top: -999.0 }
  for point in outline.replace("Z", "").split('L') {
    (across, some(down)) = point.cut(' ') else panic("a point has two numbers")
    (x, y) = (number(across) / 100.0, 135.0 - number(down) / 100.0)
    mark = Mark {
      left: min(mark.left, x),
      right: max(mark.right, x),
      bottom: min(mark.bottom, y),
      top: max(mark.top, y),
    }
  }

  mark
}

pub fn number(text: Str) -> F64 { text.to_float() else panic("that isn't a number") }
