// Reads a print back, to find what someone would see at a point. Lengths are in meters.
import random
import ../readback { Mark, marks_in }
import ../rules/line { Line, Stretch }
import ../rules/presets { Preset }
import ../rules/scene { Brush, Plan }
import ../rules/sketches { sketch }
import ../rules/track { Track }
import ./ink { Ink }
import ./pen { Layer }
import ./print { print }

// Every mark but the trams', from the back to the front.
pub data Picture { marks: List<(Ink, Mark)> }

pub fn Picture.new(plan: Plan) -> Picture {
  var marks = List<(Ink, Mark)>(), is_tram = false
  file = print(plan, 0.0)
  for tag in file.split('<') {
    if tag.starts_with("g ") or tag.starts_with("/g") { is_tram = tag.starts_with("g ") }
    if is_tram or not tag.starts_with("path") { continue }
    [_, path, _, fill, _, stroke, _, width, _] =
      tag.split('\'').list() else panic("a path has four attributes")
    ink = Ink.all.first_where(ink => (ink.fill, ink.stroke, "{ink.width}") == (fill, stroke, width))
    for mark in marks_in(path) { marks.push((ink else panic("a path is in some ink"), mark)) }
  }

  Picture { marks }
}

pub fn Picture.marks_of(self, wanted: Ink) -> List<Mark> {
  @marks.filter_map(((ink, mark)) => if ink == wanted { mark } else { none })
}

// The wash that's in front at this point. Inks that are only lines don't count.
pub fn Picture.at(self, x: F64, y: F64) -> Ink {
  front = @marks.last_where(((ink, mark)) => mark.encloses(x, y) and ink.fill != "none")
  (front else panic("the point is on the plate")).0
}

// The inks that show at this point, from the front to the first that nothing shows through. A line
// counts if the point is within its bounds.
pub fn Picture.showing_at(self, x: F64, y: F64) -> List<Ink> {
  var showing = List<Ink>()
  for (ink, mark) in reverse @marks {
    if ink.fill == "none" {
      if mark.left <= x <= mark.right and mark.bottom <= y <= mark.top { showing.push(ink) }
    } else if mark.encloses(x, y) {
      showing.push(ink)
      if ink.fill.size == "#rrggbb".size { return showing }
    }
  }

  showing
}

// The marks of one ink, in some layers that haven't been printed.
pub fn marks_on(layers: [Layer], ink: Ink) -> List<Mark> {
  layers.filter(layer => layer.ink == ink).flat_map(layer => marks_in(layer.path))
}

// The plan for some strokes on a blank plate.
pub fn drawn(strokes: [(Brush, List<(Int, Int)>)]) -> Plan {
  var scene = Preset.blank.scene()
  for (brush, points) in strokes { sketch(edit scene, brush, points) }
  scene.plan()
}

// Hills, up to two rivers, and up to three tracks that each end within a few meters of the ground.
// So most have a tunnel that's shallow, short or wet.
pub fn grazed(seed: Int) -> Plan {
  var rng = random.new(seed)
  tallest = 4 + rng.below(90)
  hills = List.filled_by(8, i => (min(239, 35 * i), 10 + rng.below(tallest)))
  var strokes: List<(Brush, List<(Int, Int)>)> = [(:ground, hills)]
  for _ in 0..rng.below(3) {
    bank = rng.below(200)
    strokes.push((:river, [(bank, 10), (bank + rng.below(40), 10)]))
  }

  ground = drawn(strokes).valley.ground
  for _ in 0..=rng.below(3) {
    ends: List<Int> = [max(0, rng.below(140) - 30), min(239, 130 + rng.below(140))]
    strokes.push((:track, ends.map(x => (x, max(2, ground[x] / 100 + rng.below(9) - 4)))))
  }

  drawn(strokes)
}

pub fn tunnels(plan: Plan) -> List<(Track, Stretch)> {
  plan.lines.flat_map(line => {
    line.stretches.filter(stretch => stretch.work is :tunnel).map(tunnel => (line.track, tunnel))
  })
}

// Each tunnel, as if nothing else had been built in its valley.
pub fn lone_tunnels(plan: Plan) -> List<Plan> {
  tunnels(plan).map(((track, tunnel)) => Plan {
    valley: plan.valley,
    lines: [Line { track, stretches: [tunnel] }],
  })
}
