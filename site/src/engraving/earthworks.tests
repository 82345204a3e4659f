import ../rules/presets { Preset }
import ../rules/scene { Plan }
import ./ink { Ink }
import ./picture { Picture, grazed }

fn tunnels(plan: Plan) -> List<(Track, Stretch)> {
  plan.lines.flat_map(line => {
    line.stretches.filter(stretch => stretch.work is :tunnel).map(tunnel => (line.track, tunnel))
  })
}

// The first and last columns of a tunnel, where its track goes on.
fn openings(track: Track, tunnel: Stretch) -> List<Int> {
  var found = List<Int>()
  if track.crosses(tunnel.from - 1) { found.push(tunnel.from) }
  if track.crosses(tunnel.to) { found.push(tunnel.to - 1) }
  found
}

test "all three of the rival companies' portals can be seen" {
  plan = Preset.rivals.scene().plan()
  picture = Picture(plan)
  for (line, x) in [(0, 88.5), (0, 148.5), (1, 219.5)] {
    rail = rail_at(plan.lines[line].track, x)
    for lift in [0.5, 2.5, 4.5] { expect picture.at(x, rail + lift) == :dressed }
  }
}

test "every mouth of a tunnel is in plain sight" {
  set_time_limit(120s)
  plan = grazed(each(0..60))
  picture = Picture(plan)
  for (track, tunnel) in tunnels(plan) {
    for column in openings(track, tunnel) {
      x = F64(column) + 0.5
      for lift in [0.5, 2.5, 4.5] { expect picture.at(x, rail_at(track, x) + lift) == :dressed }
    }
  }
}

test "no fir shows through the rival companies' lower tunnel" {
  plan = Preset.rivals.scene().plan()
  picture = Picture(plan)
  for column in 200..230 {
    x = F64(column) + 0.5
    expect not picture.showing_at(x, rail_at(plan.lines[0].track, x) + 2.0).has(:fir)
  }
}

test "nothing of the landscape or the sky shows inside any tunnel" {
  set_time_limit(120s)
  plan = grazed(each(0..60))
  picture = Picture(plan)
  for (track, tunnel) in tunnels(plan) {
    for column in tunnel.from..tunnel.to by 3 {
      (x, lift) = (F64(column) + 0.5, 0.3 + F64(column % 5))

      // The inks of the sky and the landscape are the ones that come before an embankment's.
      expect picture.showing_at(x, rail_at(track, x) + lift).all(ink => Int(ink) >= Int(Ink.bank))
    }
  }
}
