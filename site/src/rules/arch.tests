test "an arch is a semicircle where there's room, and flatter where there isn't" {
  expect Arch(1000, 3000, 0) == Arch { crown: 3000, opening: 1000, rise: 500, stones: 19 }
  expect Arch(1000, 3000, 2700) == Arch { crown: 3000, opening: 1000, rise: 300, stones: 15 }
}

test "the smallest arch has a keystone and a stone on each side" {
  expect Arch(clear_width(1, cover), 3000, 0).stones == 3
}

test "taller bays gain more tiers" {
  expect [2000, 3000, 5000, 7000].map(top => lower_tiers(14, top, 0, top).size) == [0, 1, 2, 3]
}

test "tiers line up under a sloping track" {
  for top in [6600, 7000, 8400] {
    expect lower_tiers(14, top, 0, 7000).map(arch => arch.crown) == [5000, 3000, 1000]
  }
}
