// All that lies beyond the valley: a ruled sky, the sun, far mountains and a sea of cloud.
import math { tau }
import ./clouds { bank, cloud }
import ./noise { chance, ridges, swell }
import ./pen { Layer, Pen, Point, around, curve, plate_height, plate_width }
import ./relief { hills }

const sun: Point = (62.0, 113.0)

// No drawing changes this.
pub data Sky { backdrop: List<Layer>, valley_mist: List<Layer> }

pub fn Sky.new() -> Sky { Sky { backdrop: backdrop(), valley_mist: valley_mist() } }

fn backdrop() -> List<Layer> {
  ruled_sky()
    + cloud((186.0, 116.0), 30.0, 10.0, 3)
    + cloud((84.0, 105.0), 20.0, 6.0, 8)
    + mountains(44.0, 36.0, 4.0)
    + sea_of_cloud(38.0, 1)
    + sea_of_cloud(29.0, 2)
    + sea_of_cloud(19.0, 3)
    + sea_of_cloud(8.0, 4)
}

// These drift in front of the hills.
fn valley_mist() -> List<Layer> {
  cloud((26.0, 21.0), 30.0, 9.0, 21) + cloud((212.0, 29.0), 34.0, 10.0, 34)
}

fn ruled_sky() -> List<Layer> {
  var pen = Pen()
  pen.box(:paper, 0.0, 0.0, plate_width, plate_height)
  for row in 0..120 {
    y = plate_height - 0.7 * F64(row)
    edge = curve(30, t => (t * plate_width, y - rule_weight(t * plate_width, y)))
    pen.shape(:sky, edge + [(plate_width, y), (0.0, y)])
  }

  pen.oval(:sun, sun, 6.0, 6.0)
  for ray in 0..72 {
    (angle, length) = (tau * F64(ray) / 72.0, 11.0 + F64(ray % 2) * 6.0 + 5.0 * chance(ray, 0))
    pen.line(:ray, [around(sun, 7.2, 7.2, angle), around(sun, length, length, angle)])
  }

  pen.layers()
}

// The rules thin out toward the horizon and round the sun.
fn rule_weight(x: F64, y: F64) -> F64 {
  glare = ((x - sun.0).hypot(y - sun.1) / 45.0 - 0.2).clamp(0.0, 1.0)
  glare * (y - 50.0) / 85.0 * (0.14 + 0.2 * swell(x / 60.0, y / 5.0))
}

fn mountains(foot: F64, height: F64, seed: F64) -> List<Layer> {
  skyline = curve(160, t => {
    x = t * plate_width
    (
      x,
      foot + height * (
        0.72 * ridges(x / 42.0, seed) + 0.22 * ridges(x / 13.0, seed) + 0.06 * swell(x / 3.0, seed)
      ),
    )
  })

  var pen = Pen()
  hills(edit pen, skyline, :far_wash, :far_shade, 0.8)
  pen.box(:cloud, 0.0, 0.0, plate_width, foot - 5.0)
  pen.layers()
}

fn sea_of_cloud(level: F64, seed: Int) -> List<Layer> {
  var layers = List<Layer>()
  for i in 0..6 {
    x = 46.0 * F64(i) + 24.0 * chance(i, seed) - 8.0
    layers.append(
      bank((x, level - 2.0 * chance(seed, i)), 38.0, 7.0 + 5.0 * chance(i, seed + 9), 10 * seed + i)
    )
  }

  layers
}
