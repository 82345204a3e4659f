// The ground that someone has drawn, with its woods and its rivers.
import ../rules/course { Reach, course, ground_at }
import ../rules/grid { columns, nearest_column }
import ../rules/valley { Valley }
import ./noise { chance, swell, whole }
import ./pen { Layer, Pen, Point, meters, mix, plate_height, plate_width }
import ./relief { hills }

pub fn landscape(valley: Valley) -> List<Layer> {
  var land = Pen(), water = Pen()
  skyline = List.filled_by(columns + 2, i => (F64(i) - 0.5, ground_at(valley, F64(i) - 0.5)))
  hills(edit land, skyline, :earth, :earth_shade, 1.0)

  courses = valley.rivers().map(river => course(valley, river))
  for reaches in courses { river(edit water, reaches) }
  woods(edit water, valley, courses.flat_map(reaches => reaches))
  land.layers() + water.layers()
}

// Walls are built down to this, and then the ground is printed over their feet.
pub fn lowest_ground(valley: Valley, from: Int, to: Int) -> F64 {
  heights = valley.ground[nearest_column(from)..nearest_column(to) + 1]
  meters(heights.min() else panic("the range has a column"))
}

fn river(edit pen: Pen, reaches: [Reach]) {
  left_bank = reaches.map(reach => (reach.left, reach.y))
  pen.shape(:water, left_bank + reaches.reversed().map(reach => (reach.right, reach.y)))
  for row, reach in reaches {
    var x = reach.left
    while x < reach.right {
      end = min(reach.right, x + mix(1.0, 6.0, chance(whole(x), row)))
      pen.line(:ripple, [(x, reach.y), (end, reach.y)])

      // The water is brightest in midstream.
      x = end
        + 0.3
        + min(5.0, 0.7 * min(end - reach.left, reach.right - end)) * chance(row, whole(x))
    }
  }
}

fn woods(edit pen: Pen, valley: Valley, water: [Reach]) {
  for seed in 0..1500 {
    (x, y) = (plate_width * chance(seed, 1), plate_height * chance(seed, 2).pow(1.3) - 2.0)
    depth = ground_at(valley, x) - y
    height = 3.0 + 1.5 * chance(seed, 3) + depth / 22.0

    // Trees stay under the skyline, where they hide none of the works.
    if depth < 0.8 * height or swell(x / 17.0, y / 11.0 + 3.0) < 0.62 { continue }
    if water.any(reach => -1.0 < reach.y - y < 2.0 and reach.left - 2.0 < x < reach.right + 2.0) {
      continue
    }

    fir(edit pen, (x, y), height)
  }
}

fn fir(edit pen: Pen, foot: Point, height: F64) {
  boughs = [
    (0.0, 1.0), (0.11, 0.7), (0.05, 0.72), (0.19, 0.42), (0.09, 0.45), (0.27, 0.12), (0.025, 0.17),
    (0.025, 0.0),
  ]
  shaded = boughs.map(((out, up)) => (foot.0 + out * height, foot.1 + up * height))
  lit = boughs.reversed().map(((out, up)) => (foot.0 - out * height, foot.1 + up * height))
  pen.shape(:fir, shaded + lit)
  pen.shape(:fir_shade, shaded)
}
