// Tries Alter and Cut on crowded plates, against a model that's written from README.md's rules.
import random
import ./grid { Spot, nearest_column }
import ./presets { Preset }
import ./scene { Brush, Refusal, Scene }
import ./stroke { Stroke }
import ./track { Track }

// A line's meters from left to right, each as its column and its height.
type Meters = List<(Int, Int)>

fn meters_of(track: Track) -> Meters {
  List.filled_by(track.rails.size, at => (Int(track.from + at), Int(track.rails[at])))
}

// The line with the nearest of these meters within 10 m, and at a tie, the higher number.
fn model_nearest(lines: [Meters], spot: Spot) -> Int? {
  var near = List<(Int, Int)>()
  for place, line in lines {
    for (column, height) in line {
      squared = (100 * (column - spot.column)).pow(2) + (height - spot.height).pow(2)
      if squared <= 1_000_000 { near.push((squared, -place)) }
    }
  }

  near.min().map(best => -best.1)
}

// The lines that are left. The one that was altered has only its meters that must stay, and has to
// cross the `covered` columns. The remark tells the rarer outcomes apart.
data Outcome {
  lines: List<Meters>,
  altered: Int? = none,
  covered: List<Int> = [],
  remark: Text = "",
}

fn model(lines: [Meters], brush: Brush, stroke: Stroke) -> Outcome {
  crossed = stroke.spots.map(spot => Int(spot.column)).sorted()
  (first, last) = (crossed[0], crossed[crossed.size - 1])
  place = model_nearest(lines, stroke.spots[0]) else fail Refusal.no_line_near
  if last - first < 4 { fail Refusal.too_narrow }

  line = lines[place]
  var after = List<Meters>()
  if brush == :cut {
    if not line.any(meter => first <= meter.0 <= last) { fail Refusal.too_narrow }
    pieces = [line.filter(meter => meter.0 < first), line.filter(meter => meter.0 > last)]
    after = lines[..place] + pieces.filter(piece => piece.size >= 10) + lines[place + 1..]
    if after.size == 7 { fail Refusal.too_many_tracks }
    return Outcome { lines: after }
  }

  finish = stroke.spots[stroke.spots.size - 1]
  var ends = List<Meters>(), further = List<Meters>(), behind = List<Meters>()
  for i, other in lines {
    ends.push([])
    further.push([])
    behind.push([])
    if i != place and line.all(meter => meter.0 < finish.column) {
      ends[i] = other[..1]
      if other.any(far => line.all(meter => meter.0 < far.0)) { further[i] = other }
      behind[i] = other.filter(meter => meter.0 < first - 10)
    }

    if i != place and line.all(meter => meter.0 > finish.column) {
      ends[i] = other[other.size - 1..]
      if other.any(far => line.all(meter => meter.0 > far.0)) { further[i] = other }
      behind[i] = other.filter(meter => meter.0 > last + 10)
    }
  }

  facing = model_nearest(ends, finish)
  wanted = facing else (model_nearest(further, finish) else place)
  is_spared = facing is none and behind[wanted].any(meter => not line.has(meter))
  joined = if is_spared { place } else { wanted }
  both = (line + lines[joined].filter(meter => not line.has(meter))).sorted()
  left = both.filter(meter => meter.0 < first - 10)
  right = both.filter(meter => meter.0 > last + 10)
  for (near, near_height) in left {
    if right.any(far => (far.1 - near_height).abs() > 50 * (far.0 - near)) {
      fail Refusal.too_steep
    }
  }

  for i, other in lines {
    if i == min(place, joined) { after.push(left + right) }
    if i != place and i != joined { after.push(other) }
  }

  Outcome {
    lines: after,
    altered: min(place, joined),
    covered: both.map(meter => meter.0),
    remark: if is_spared {
      " spared"
    } else if joined != place and facing is none {
      " along"
    } else {
      ""
    },
  }
}

// A spot that a brush can reach, up to `slack` meters from the given one each way.
fn near(edit rng: random.Rng, column: Int, height: Int, slack: Int) -> Spot {
  Spot {
    column: nearest_column(column + rng.below(2 * slack + 1) - slack),
    height: (height + 100 * (rng.below(2 * slack + 1) - slack)).clamp(200, 12800),
  }
}

// Mostly near the end of a line, where the hard cases are.
fn aim(edit rng: random.Rng, scene: Scene) -> Spot {
  if scene.tracks.is_empty() or rng.below(6) == 0 { return near(edit rng, 120, 6500, 120) }

  track = scene.tracks[rng.below(scene.tracks.size)]
  column = [track.from, track.to() - 1, track.from + rng.below(track.rails.size)][rng.below(3)]
  near(edit rng, column, track.rail(column), rng.below(12))
}

// Expects the scene to take the stroke as the model does, and says what happened.
fn compare(edit scene: Scene, brush: Brush, stroke: Stroke) -> Text {
  before = copy scene
  lines = before.tracks.map(track => meters_of(track))
  outcome = model(lines, brush, stroke) catch refusal {
    expect (refusal_of(edit scene, brush, stroke), scene) == (refusal, before)
    return refusal.name
  }

  expect refusal_of(edit scene, brush, stroke) is none
  expect scene.valley == before.valley and not scene.is_sample
  expect scene.tracks.size == outcome.lines.size
  for place, track in scene.tracks {
    var built = meters_of(track)
    expect built.size >= 10 and built.all(meter => 200 <= meter.1 <= 12800)
    for at in 1..built.size { expect (built[at].1 - built[at - 1].1).abs() <= 50 }
    if outcome.altered == place {
      expect stroke.spots.all(spot => track.crosses(spot.column))
      expect outcome.covered.all(column => track.crosses(column))
      built.retain(meter => meter.0 < stroke.leftmost() - 10 or meter.0 > stroke.rightmost() + 10)
    }

    expect built == outcome.lines[place]
  }

  "{brush.name} {scene.tracks.size - lines.size}{outcome.remark}"
}

fn refusal_of(edit scene: Scene, brush: Brush, stroke: Stroke) -> Refusal? {
  scene.paint(brush, stroke) catch refusal { return refusal }
  none
}

test "Alter and Cut agree with the model, and every refusal and outcome is met" {
  set_time_limit(120s)
  var met = Set<Text>()
  for seed in 0..200 {
    var rng = random.new(seed), scene = Preset.all[seed % Preset.all.size].scene()
    for _ in 0..30 {
      var stroke = Stroke(aim(edit rng, scene))
      for _ in 0..=rng.below(2) { stroke.extend_to(aim(edit rng, scene)) }
      match rng.below(3) {
        0 => _ = refusal_of(edit scene, :track, stroke)
        1 => met.add(compare(edit scene, :alter, stroke))
        else => met.add(compare(edit scene, :cut, stroke))
      }
    }
  }

  for outcome in ["alter 0", "alter -1", "cut 1", "cut 0", "cut -1"] { expect met.has(outcome) }
  expect met.has("alter -1 along") and met.has("alter 0 spared")
  for refusal in [Refusal.no_line_near, :too_narrow, :too_steep, :too_many_tracks] {
    expect met.has(refusal.name)
  }
}
