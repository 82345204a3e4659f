// What a tunnel is made of. This is for the picture alone, and is no part of the plan.
import ./grid { Column, columns, nearest_column }
import ./line { Stretch }
import ./runs { Run, runs }
import ./track { Track }
import ./valley { Valley }

// A shorter tunnel would look like a lone turret, so it has no portals, and goes through bare rock.
const shortest_lined = 4

pub type Lining = stone | iron | rock

// A stone portal is three columns wide, with the mouth's in the middle. A collar is iron.
pub type Facing = portal | collar

// The first or last column of a tunnel, where its track comes into the open.
pub data Mouth { column: Column, facing: Facing }

pub fn linings(valley: Valley, tunnel: Stretch) -> List<Run<Lining>> {
  require 0 <= tunnel.from < tunnel.to <= columns

  // Every meter has one lining, and it's iron in just a river's columns.
  claim every column in tunnel.from..tunnel.to {
    result.count(run => run.from <= column < run.to) == 1
  }

  claim every run in result {
    tunnel.from <= run.from < run.to <= tunnel.to
      and every column in run.from..run.to { (run.kind == :iron) == valley.wet[column] }
  }

  claim every run in result {
    run.kind != if tunnel.to - tunnel.from < 4 { :stone } else { :rock }
  }

  dry: Lining = if is_short(tunnel) { :rock } else { :stone }
  kinds = List.filled_by(tunnel.to - tunnel.from, at => {
    if valley.wet[tunnel.from + at] { Lining.iron } else { dry }
  })

  runs(kinds, start: tunnel.from)
}

pub fn mouths(valley: Valley, track: Track, tunnel: Stretch) -> List<Mouth> {
  require 0 <= tunnel.from < tunnel.to <= columns

  // Each open end has a collar if a portal would reach a river's columns. Otherwise it has a
  // portal, unless the tunnel is under 4 m long.
  claim every column in 0..columns {
    is_open = (column == tunnel.from and track.from < column)
      or (column == tunnel.to - 1 and tunnel.to < track.to())
    is_wet = valley.wet[max(0, column - 1)..min(columns, column + 2)].has(true)
    result.has(Mouth { column, facing: :collar }) == (is_open and is_wet)
      and result.has(Mouth { column, facing: :portal })
        == (is_open and not is_wet and tunnel.to - tunnel.from >= 4)
  }

  var ends = List<Column>()
  if tunnel.from > track.from { ends.push(tunnel.from) }
  if tunnel.to < track.to() { ends.push(tunnel.to - 1) }
  ends
    .map(column => {
      is_wet = [column - 1, column, column + 1].any(near => valley.wet[nearest_column(near)])
      Mouth { column, facing: if is_wet { :collar } else { :portal } }
    })
    .filter(mouth => mouth.facing == :collar or not is_short(tunnel))
}

pub fn is_short(tunnel: Stretch) -> Bool { tunnel.to - tunnel.from < shortest_lined }
