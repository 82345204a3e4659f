// The ground and its rivers.
import json { Json }
import ./grid { Column, Height, columns, meter, nearest_column, nearest_height }
import ./runs { Run, runs }

// How far a river lies below the lower of its banks.
const freeboard = meter / 2

pub data Valley { ground: List<Height>, wet: List<Bool> }
  where ground.size == columns and wet.size == columns

pub Valley is Json

pub fn Valley.flat(height: Height) -> Valley {
  Valley { ground: List.filled(columns, height), wet: List.filled(columns, false) }
}

pub fn Valley.rivers(self) -> List<Run<Bool>> { runs(@wet).filter(run => run.kind) }

pub fn Valley.flood(edit self, first: Column, last: Column) {
  for column in first..=last { @wet[column] = true }
}

// The valley once its rivers have worn their beds. In a wet column, its ground is the water's
// surface. What was drawn is kept apart from this, so that rubbing a river out heals the ground.
pub fn Valley.eroded(self) -> Valley {
  claim result.wet == @wet

  var worn = self
  for river in @rivers() { worn.slope_banks(river, @lower_bank(river)) }
  for river in @rivers() {
    level = nearest_height(worn.lower_bank(river) - freeboard)
    for column in river.from..river.to { worn.ground[column] = level }
  }

  worn
}

fn Valley.lower_bank(self, river: Run<Bool>) -> Height {
  min(@ground[nearest_column(river.from - 1)], @ground[nearest_column(river.to)])
}

// Cuts the ground back in a curve, so that a river on a hillside has no sheer wall beside it.
fn Valley.slope_banks(edit self, river: Run<Bool>, bank: Height) {
  for column in 0..columns {
    distance = max(0, max(river.from - 1 - column, column - river.to))
    @ground[column] = min(@ground[column], nearest_height(bank + 40 * distance * (distance + 2)))
  }
}
