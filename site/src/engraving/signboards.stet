// Finds a place for the board that shows each line's number. Lengths are in meters.
import ../rules/grid { columns }
import ../rules/scene { Plan }
import ../rules/track { Track }
import ../rules/tunnel { mouths }
import ./deck { rail_at }
import ./pen { Point, plate_height, plate_width }

// A board is square, and needs to be this large to be read on a phone.
pub const board_size = 10.0

// This leaves a meter between two boards.
const room = board_size + 1.0

// How far a board's middle is from the rails. A tram passes under one that stands above them. In a
// crowd, there's a second row on each side.
const above = 9.0
const below = -7.0

// Its post goes from its middle to `foot`, which is on its line's rails.
pub data Signboard { number: Int, middle: Point, foot: Point }

// Each board takes the best place that the earlier ones have left.
pub fn signboards(plan: Plan) -> List<Signboard> {
  if plan.lines.size < 2 { return [] }

  sights = landmarks(plan)
  var boards = List<Signboard>()
  for _ in plan.lines { boards.push(next_board(boards, plan, sights)) }
  boards
}

// This looks outward from the middle of the line, at a cost of 1 a meter, until no better place can
// be left. It always finds one, since five boards can block only about half the plate's width.
fn next_board(earlier: [Signboard], plan: Plan, sights: [Point]) -> Signboard {
  track = plan.lines[earlier.size].track
  middle = (track.from + track.to()) / 2
  var best: Signboard? = none, least = 0.0
  for offset in 0..columns by 2 {
    if best is not none and F64(offset) >= least { break }
    for post in [middle - offset, middle + offset] {
      for board in places(track, post, earlier.size + 1) {
        if earlier.any(other => distance(board.middle, other.middle) < room) { continue }
        cost = F64(offset) + awkwardness(board, plan, sights)
        if best is none or cost < least { (best, least) = (board, cost) }
      }
    }
  }

  best else panic("the plate has room for six boards")
}

// The places over and under a post where a board would be whole on the plate.
fn places(track: Track, post: Int, number: Int) -> List<Signboard> {
  (x, foot) = (F64(post), F64(post.clamp(track.from + 1, track.to() - 1)))
  if not (room / 2.0 <= x <= plate_width - room / 2.0) { return [] }

  rail = rail_at(track, foot)
  [rail + above, rail + below, rail + above + room, rail + below - room]
    .filter(y => room / 2.0 <= y <= plate_height - room / 2.0)
    .map(y => Signboard { number, middle: (x, y), foot: (foot, rail) })
}

// A board should be by its line, and not be taken for another's or hide a landmark. After that,
// it's better standing than hanging.
fn awkwardness(board: Signboard, plan: Plan, sights: [Point]) -> F64 {
  (x, y) = board.middle
  var cost = 100.0 * ((x - board.foot.0).abs() + max(0.0, (y - board.foot.1).abs() - above))
  if y < board.foot.1 { cost += 60.0 }
  for sight in sights {
    cost += 20.0 * max(0.0, room - distance(board.middle, sight))
  }

  for place, line in plan.lines {
    if place + 1 == board.number { continue }
    nearest = x.clamp(F64(line.track.from), F64(line.track.to()))
    cost += 60.0 * max(0.0, room - distance(board.middle, (nearest, rail_at(line.track, nearest))))
  }

  cost
}

// About the middle of each tunnel's mouth and each balloon.
fn landmarks(plan: Plan) -> List<Point> {
  var found = List<Point>()
  for line in plan.lines {
    for stretch in line.stretches {
      match stretch.work {
        :tunnel => for mouth in mouths(plan.valley, line.track, stretch) {
          found.push(over_rails(line.track, mouth.column, 3.0))
        }
        :span(bridge) => for post in bridge.balloons {
          found.push(over_rails(line.track, post, 14.0))
        }
        :embankment => {}
      }
    }
  }

  found
}

fn over_rails(track: Track, post: Int, lift: F64) -> Point {
  (F64(post), rail_at(track, F64(post)) + lift)
}

// Boards are square, so this is the larger of the distances across and up.
fn distance(a: Point, b: Point) -> F64 { max((a.0 - b.0).abs(), (a.1 - b.1).abs()) }
