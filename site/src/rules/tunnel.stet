// What a tunnel is made of. This is for the picture alone, and is no part of the plan.
import ./grid { Column, columns, nearest_column }
import ./line { Stretch }
import ./runs { Run, runs }
import ./track { Track }
import ./valley { Valley }

pub type Lining = stone | iron

// A stone portal is three columns wide, with the mouth's in the middle. A collar is iron.
pub type Facing = portal | collar

// The first or last column of a tunnel, where its track comes into the open.
pub data Mouth { column: Column, facing: Facing }

pub fn linings(valley: Valley, tunnel: Stretch) -> List<Run<Lining>> {
  require 0 <= tunnel.from < tunnel.to <= columns

  // Every meter has one lining, and it's iron in just a river's columns.
  claim every column in tunnel.from..tunnel.to {
    result.count(run => run.from <= column < run.to) == 1
  }

  claim every run in result {
    tunnel.from <= run.from < run.to <= tunnel.to
      and every column in run.from..run.to { (run.kind == :iron) == valley.wet[column] }
  }

  kinds = List.filled_by(tunnel.to - tunnel.from, at => {
    if valley.wet[tunnel.from + at] { Lining.iron } else { Lining.stone }
  })

  runs(kinds, start: tunnel.from)
}

pub fn mouths(valley: Valley, track: Track, tunnel: Stretch) -> List<Mouth> {
  require 0 <= tunnel.from < tunnel.to <= columns

  claim every column in 0..columns {
    is_open = (column == tunnel.from and track.from < column)
      or (column == tunnel.to - 1 and tunnel.to < track.to())
    result.any(mouth => mouth.column == column) == is_open
  }

  // No portal reaches a river's columns, and a collar stands only where one would have.
  claim every mouth in result {
    reached = valley.wet[max(0, mouth.column - 1)..min(columns, mouth.column + 2)]
    (mouth.facing == :collar) == reached.has(true)
  }

  var ends = List<Column>()
  if tunnel.from > track.from { ends.push(tunnel.from) }
  if tunnel.to < track.to() { ends.push(tunnel.to - 1) }
  ends.map(column => {
    is_wet = [column - 1, column, column + 1].any(near => valley.wet[nearest_column(near)])
    Mouth { column, facing: if is_wet { :collar } else { :portal } }
  })
}
