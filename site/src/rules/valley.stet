// The ground and its rivers.
import json { Json }
import ./grid { Column, Height, columns, meter, nearest_column, nearest_height, sky_height }
import ./runs { Run, are_apart, runs }

// How far a river lies below the lower of its banks.
const freeboard = meter / 2

pub data Valley { ground: List<Height>, wet: List<Bool> }
  where ground.size == columns and wet.size == columns

pub Valley is Json

pub fn Valley.flat(height: Height) -> Valley {
  Valley { ground: List.filled(columns, height), wet: List.filled(columns, false) }
}

// Whether there's water from one post to the other, with a bank or the picture's edge at each end.
spec fn is_river(wet: [Bool], from: Int, to: Int) -> Bool {
  0 <= from < to <= wet.size
    and every column in from..to { wet[column] }
    and (from == 0 or not wet[from - 1])
    and (to == wet.size or not wet[to])
}

pub fn Valley.rivers(self) -> List<Run<Bool>> {
  claim every river in result { is_river(@wet, river.from, river.to) }
  claim are_apart(result)
  claim every column in 0..columns {
    @wet[column] == any river in result { river.from <= column < river.to }
  }

  runs(@wet).filter(run => run.kind)
}

pub fn Valley.flood(edit self, first: Column, last: Column) {
  for column in first..=last { @wet[column] = true }
}

// Whether this is the valley that was drawn, with just the changes that its rivers make. Water is
// half a meter under its lower bank, and at the picture's edge, the last column serves as a bank.
pub spec fn Valley.is_worn_from(self, drawn: Valley) -> Bool {
  rivers = drawn.rivers()
  @wet == drawn.wet
    and every column in 0..columns {
      @wet[column] or @ground[column] == drawn.cut_back(rivers, column)
    }
    and every river in rivers {
      every column in river.from..river.to { @ground[column] == drawn.water_level(rivers, river) }
    }
}

spec fn Valley.water_level(self, rivers: [Run<Bool>], river: Run<Bool>) -> Int {
  max(0, min(@cut_back(rivers, inside(river.from - 1)), @cut_back(rivers, inside(river.to))) - 50)
}

// The ground as it was drawn, or the lowest of these rivers' curves if that's lower.
spec fn Valley.cut_back(self, rivers: [Run<Bool>], column: Int) -> Int {
  require 0 <= column < columns
  claim 0 <= result <= @ground[column]
  claim result == @ground[column]
    or any river in rivers { river.from - 18 <= column < river.to + 18 }

  last = rivers.last() else return @ground[column]
  min(@cut_back(rivers[..rivers.size - 1], column), @curve(last, column))
}

// The curve that rises on both sides of a river, from the height of its lower bank.
spec fn Valley.curve(self, river: Run<Bool>, column: Int) -> Int {
  claim result >= 0 and (result >= sky_height or river.from - 18 <= column < river.to + 18)

  distance = max(0, max(river.from - 1 - column, column - river.to))
  min(@ground[inside(river.from - 1)], @ground[inside(river.to)]) + 40 * distance * (distance + 2)
}

spec fn Valley.is_near_water(self, column: Int) -> Bool {
  any near in max(0, column - 18)..min(columns, column + 19) { @wet[near] }
}

spec fn inside(column: Int) -> Int { max(0, min(columns - 1, column)) }

// The valley once its rivers have worn their beds. In a wet column, its ground is the water's
// surface. What was drawn is kept apart from this, so that rubbing a river out heals the ground.
pub fn Valley.eroded(self) -> Valley {
  claim result.is_worn_from(self)

  // No water could spill sideways, and ground that's over 18 m from any is just as it was drawn.
  claim every column in 1..columns {
    (left, right) = (result.ground[column - 1], result.ground[column])
    (not @wet[column - 1] or left <= right) and (not @wet[column] or right <= left)
  }

  claim every column in 0..columns {
    result.ground[column] == @ground[column] or @is_near_water(column)
  }

  rivers = @rivers()
  var worn = self
  for done, river in rivers {
    invariant every column in 0..columns {
      worn.ground[column] == @cut_back(rivers[..done], column)
    }

    worn.slope_banks(river, @lower_bank(river))
  }

  for done, river in rivers {
    invariant every column in 0..columns {
      worn.ground[column] == @cut_back(rivers, column)
        or (@wet[column] and done > 0 and column < rivers[done - 1].to)
    }

    invariant every filled in rivers[..done] {
      every column in filled.from..filled.to { worn.ground[column] == @water_level(rivers, filled) }
    }

    level = nearest_height(worn.lower_bank(river) - freeboard)
    for column in river.from..river.to { worn.ground[column] = level }
  }

  // The water that's near such a column is the river's own nearest column.
  prove every river in rivers {
    every column in river.from - 18..river.to + 18 { @is_near_water(column) }
  } by {
    prove @wet[max(river.from, min(river.to - 1, column))]
  }

  worn
}

fn Valley.lower_bank(self, river: Run<Bool>) -> Height {
  min(@ground[nearest_column(river.from - 1)], @ground[nearest_column(river.to)])
}

// Cuts the ground back in a curve, so that a river on a hillside has no sheer wall beside it.
fn Valley.slope_banks(edit self, river: Run<Bool>, bank: Height) {
  for column in 0..columns {
    distance = max(0, max(river.from - 1 - column, column - river.to))
    @ground[column] = min(@ground[column], nearest_height(bank + 40 * distance * (distance + 2)))
  }
}
