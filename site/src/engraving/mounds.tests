import ../rules/figures { entries }
import ./ink { Ink }
import ./picture { Picture, drawn }

fn is_earth(ink: Ink) -> Bool { ink is :earth | :earth_shade }

// A tunnel's roof is 5.4 m above its rails.
test "a tunnel that's a meter under a plain has earth over it from edge to edge" {
  plan = drawn([(:track, [(0, 13), (239, 13)])])
  expect entries(plan).map(entry => (entry.kind, entry.length, entry.notes))
    == [("Tunnel", 240, "Up to 1 m deep")]

  picture = Picture(plan)
  for step in 0..=100 {
    x = 0.01 + 2.3998 * F64(step)
    expect is_earth(picture.at(x, 18.5)) and is_earth(picture.at(x, 19.2))
    expect not is_earth(picture.at(x, 19.6)) and picture.at(x, 15.0) == :bore
  }
}
