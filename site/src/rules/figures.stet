// The engineer's account of what has been built.
import fields
import ./bridge { Bay, Bridge }
import ./grid { meter }
import ./line { Line, Stretch }
import ./scene { Plan }
import ./valley { Valley }

// One stretch. Distances are in meters, and lines are numbered from 1, in the scene's order.
pub data Entry { line: Int, kind: Text, start: Int, length: Int, notes: Text }
pub Entry is fields.Fields

pub fn entries(plan: Plan) -> List<Entry> {
  var listed = List<Entry>()
  for i, line in plan.lines {
    for stretch in line.stretches {
      (kind, notes) = describe(plan.valley, line, stretch)
      listed.push(Entry {
        line: i + 1,
        kind,
        start: stretch.from,
        length: stretch.to - stretch.from,
        notes,
      })
    }
  }

  listed
}

fn describe(valley: Valley, line: Line, stretch: Stretch) -> (Text, Text) {
  var gap = 0
  for column in stretch.from..stretch.to { gap = max(gap, gap_at(valley, line, column)) }
  match stretch.work {
    :tunnel => ("Tunnel", "Up to {gap} m deep")
    :embankment => ("Embankment", "Up to {gap} m high")
    :span(bridge) => ("Span", "Up to {gap} m high, with {parts(bridge)}")
  }
}

// The distance between the rails and the ground, rounded up to a meter.
fn gap_at(valley: Valley, line: Line, column: Int) -> Int {
  (line.track.rail(column) - valley.ground[column]).abs().ceil_div(meter)
}

fn parts(bridge: Bridge) -> Text {
  inventory([
    (bridge.piers.size, "pier", "piers"),
    (arch_count(bridge.bays), "arch", "arches"),
    (girder_count(bridge.bays), "iron girder", "iron girders"),
    (bridge.balloons.size, "balloon", "balloons"),
  ])
}

// The sentence under the plate.
pub fn caption(plan: Plan) -> Text {
  if plan.lines.is_empty() { return "A valley that is waiting for its railway" }

  bays = plan.lines.flat_map(line => line.bridges()).flat_map(bridge => bridge.bays)
  tiers = bays.map(bay => bay.arches().size).max() else 0
  stretches = plan.lines.flat_map(line => line.stretches)
  works = inventory([
    (arch_count(bays), "arch", if tiers > 1 { "arches in {tiers} tiers" } else { "arches" }),
    (girder_count(bays), "iron girder", "iron girders"),
    (stretches.count(stretch => stretch.work is :embankment), "embankment", "embankments"),
    (stretches.count(stretch => stretch.work is :tunnel), "tunnel", "tunnels"),
  ])
  "{plan.lines.sum(line => line.track.rails.size)} meters of tramway, with {works}"
}

fn arch_count(bays: [Bay]) -> Int { bays.sum(bay => bay.arches().size) }

fn girder_count(bays: [Bay]) -> Int { bays.count(bay => bay.form is :girder) }

// Lists counts with their singular or plural nouns, and leaves out the zeros.
fn inventory(counts: [(Int, Text, Text)]) -> Text {
  var phrases =
    counts.filter(item => item.0 > 0).map(((count, one, many)) => count.with_noun(one, many))
  last = phrases.pop() else panic("a track rests on something")
  if phrases.is_empty() { last } else { "{phrases.join(", ")} and {last}" }
}
