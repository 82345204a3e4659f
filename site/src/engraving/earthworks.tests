import ../rules/figures { caption }
import ../rules/presets { Preset }
import ../rules/scene { Plan }
import ./ink { Ink }
import ./noise { whole }
import ./picture { Picture, drawn, grazed, lone_tunnels, marks_on, tunnels }
import ./works { Works }

// A picture tells inks apart by their colors, so all ironwork is read back as a girder.
const iron = Ink.girder

fn is_wet(plan: Plan, left: Int, right: Int) -> Bool {
  plan.valley.wet[left.clamp(0, 240)..right.clamp(0, 240)].has(true)
}

// The first and last columns of a tunnel, where its track goes on.
fn openings(track: Track, tunnel: Stretch) -> List<Int> {
  var found = List<Int>()
  if track.crosses(tunnel.from - 1) { found.push(tunnel.from) }
  if track.crosses(tunnel.to) { found.push(tunnel.to - 1) }
  found
}

test "all three of the rival companies' portals can be seen" {
  plan = Preset.rivals.scene().plan()
  picture = Picture(plan)
  for (line, x) in [(0, 88.5), (0, 148.5), (1, 219.5)] {
    rail = rail_at(plan.lines[line].track, x)
    for lift in [0.5, 2.5, 4.5] { expect picture.at(x, rail + lift) == :dressed }
  }
}

test "every mouth is in plain sight, and is iron just if a portal would reach a river" {
  set_time_limit(120s)
  plan = grazed(each(0..60))
  picture = Picture(plan)
  for (track, tunnel) in tunnels(plan) {
    for column in openings(track, tunnel) {
      x = F64(column) + 0.5
      is_iron = is_wet(plan, column - 1, column + 2)

      // A knoll has no portal.
      if tunnel.to - tunnel.from < 4 and not is_iron { continue }
      for lift in [0.5, 2.5, 4.5] {
        expect picture.at(x, rail_at(track, x) + lift) == if is_iron { iron } else { :dressed }
      }
    }
  }
}

test "no fir shows through the rival companies' lower tunnel" {
  plan = Preset.rivals.scene().plan()
  picture = Picture(plan)
  for column in 200..230 {
    x = F64(column) + 0.5
    expect not picture.showing_at(x, rail_at(plan.lines[0].track, x) + 2.0).has(:fir)
  }
}

test "nothing of the landscape or the sky shows inside any tunnel" {
  set_time_limit(120s)
  plan = grazed(each(0..60))
  picture = Picture(plan)
  for (track, tunnel) in tunnels(plan) {
    for column in tunnel.from..tunnel.to by 3 {
      (x, lift) = (F64(column) + 0.5, 0.3 + F64(column % 5))

      // The inks of the sky and the landscape are the ones that come before an embankment's.
      expect picture.showing_at(x, rail_at(track, x) + lift).all(ink => Int(ink) >= Int(Ink.bank))
    }
  }
}

test "a track that dives into a river has a collar, and is an iron tube as far as the bank" {
  plan = drawn([(:river, [(80, 14), (160, 14)]), (:track, [(0, 37), (200, 3)])])
  expect caption(plan) == "201 meters of tramway, with 8 arches, 1 iron girder and 1 tunnel"
  [(track, tunnel)] = tunnels(plan) else panic("there's one tunnel")
  expect tunnel.from == 139

  picture = Picture(plan)
  for lift in [0.5, 2.5, 4.5] {
    expect picture.at(139.5, rail_at(track, 139.5) + lift) == iron
  }

  for (x, lining) in [(145.0, iron), (160.9, iron), (161.1, :dressed), (190.0, :dressed)] {
    for lift in [-0.6, 5.3] { expect picture.at(x, rail_at(track, x) + lift) == lining }
  }

  expect picture.marks_of(:dressed).all(stone => stone.right <= 80.0 or stone.left >= 161.0)
  expect picture.marks_of(:rivet).count(rivet => 141.0 < rivet.left < 161.0) > 40
}

test "a tunnel has no stone in a river's columns, and has an iron roof and floor there" {
  set_time_limit(120s)
  for plan in lone_tunnels(grazed(each(0..200))) {
    built = Works(plan)
    layers = built.buried + built.foreground + built.above_mist
    for stone in marks_on(layers, :dressed) {
      expect not is_wet(plan, whole(stone.left), whole(stone.right.ceil()))
    }

    plates = Ink.all.filter(ink => ink.fill == iron.fill).flat_map(ink => marks_on(layers, ink))
    (track, tunnel) = tunnels(plan)[0]
    for column in tunnel.from + 1..tunnel.to - 1 {
      x = F64(column) + 0.5
      for lift in [-0.35, 5.05] {
        y = rail_at(track, x) + lift
        expect plates.any(plate => plate.encloses(x, y)) == plan.valley.wet[column]
      }
    }
  }
}
