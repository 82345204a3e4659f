// Banks of cloud, each a heap of billows.
import math { pi }
import ./noise { chance, whole }
import ./pen { Layer, Pen, Point, around, curve }

data Billow { x: F64, y: F64, radius: F64 }

// A cloud whose base is centered at `base`. Its rows overlap, from the back to the front.
pub fn cloud(base: Point, reach: F64, height: F64, seed: Int) -> List<Layer> {
  (x, y) = base
  bank((x - 0.08 * reach, y + 0.2 * height), 0.62 * reach, 0.8 * height, seed)
    + bank((x + 0.36 * reach, y + 0.08 * height), 0.64 * reach, 0.5 * height, seed + 100)
    + bank((x - 0.3 * reach, y), 0.7 * reach, 0.42 * height, seed + 200)
}

pub fn bank(base: Point, reach: F64, height: F64, seed: Int) -> List<Layer> {
  (x, y) = base
  heap = billows(base, reach, height, seed)
  top = curve(whole(reach * 5.0), t => {
    along = x + reach * (2.0 * t - 1.0)
    (along, max(y, highest(heap, along)))
  })

  underside = top.reversed().map(point => (point.0, y - 0.16 * (point.1 - y)))

  var pen = Pen()
  pen.shape(:cloud, top + underside)
  pen.line(:cloud_edge, top)
  for billow in heap { curl(edit pen, billow, y) }
  for row in 0..5 {
    level = y + height * (0.04 * F64(row) - 0.1)
    start = x + reach * (0.8 * chance(seed, row + 50) - 0.9)
    pen.line(:cloud_shade, [
      (start, level),
      (start + reach * (0.6 + 0.5 * chance(seed, row + 60)), level),
    ])
  }

  pen.layers()
}

fn billows(base: Point, reach: F64, height: F64, seed: Int) -> List<Billow> {
  var heap = List<Billow>(), offset = -0.9 * reach
  while offset < 0.88 * reach {
    fullness = (0.5 * pi * offset / reach).cos()
    top = height * fullness * (0.7 + 0.3 * chance(seed, heap.size))
    radius = 0.5 + top * (0.3 + 0.25 * chance(seed + 1, heap.size))
    heap.push(Billow { x: base.0 + offset, y: base.1 + top - radius, radius })
    offset += 1.35 * radius
  }

  heap
}

fn highest(heap: [Billow], x: F64) -> F64 {
  var top = F64.min_value()
  for billow in heap {
    rise_squared = billow.radius.powi(2) - (x - billow.x).powi(2)
    if rise_squared > 0.0 { top = max(top, billow.y + rise_squared.sqrt()) }
  }

  top
}

// A few curved strokes on the side that's away from the sun.
fn curl(edit pen: Pen, billow: Billow, base: F64) {
  for ring in 1..=3 {
    radius = billow.radius * (1.0 - 0.13 * F64(ring))
    sweep = 1.7 - 0.35 * F64(ring)
    stroke = curve(6, t => around((billow.x, billow.y), radius, radius, sweep * t - 0.3))
    pen.line(:cloud_shade, stroke.filter(point => point.1 > base))
  }
}
