import ../readback { Mark }
import ../rules/course { ground_at }
import ../rules/figures { entries }
import ../rules/scene { Plan }
import ./deck { rail_at }
import ./ink { Ink }
import ./noise { whole }
import ./picture { Picture, drawn, grazed, lone_tunnels, marks_on, tunnels }
import ./works { Works }

fn is_earth(ink: Ink) -> Bool { ink is :earth | :earth_shade }

// A tunnel's roof is 5.4 m above its rails.
test "a tunnel that's a meter under a plain has earth over it from edge to edge" {
  plan = drawn([(:track, [(0, 13), (239, 13)])])
  expect entries(plan).map(entry => (entry.kind, entry.length, entry.notes))
    == [("Tunnel", 240, "Up to 1 m deep")]

  picture = Picture(plan)
  for step in 0..=100 {
    x = 0.01 + 2.3998 * F64(step)
    expect is_earth(picture.at(x, 18.5)) and is_earth(picture.at(x, 19.2))
    expect not is_earth(picture.at(x, 19.6)) and picture.at(x, 15.0) == :bore
  }
}

// The hill's outline goes round the bottom of the plate, and a heap's doesn't.
fn is_heap(ink: Ink, mark: Mark) -> Bool { ink == :earth and mark.bottom > -2.0 }

fn is_on_dry_ground(mound: Mark, plan: Plan) -> Bool {
  not plan.valley.wet[max(0, whole(mound.left))..min(240, whole(mound.right.ceil()))].has(true)
}

test "about a meter of earth lies on every bare roof on dry ground, and ends at the portals" {
  set_time_limit(120s)
  for plan in lone_tunnels(grazed(each(0..80))) {
    (track, tunnel) = tunnels(plan)[0]
    heaps = Picture(plan).marks_of(:earth).filter(mark => is_heap(:earth, mark))
    if tunnel.to - tunnel.from < 4 {
      expect heaps.is_empty()
      continue
    }

    var is_bare = false
    for column in tunnel.from..tunnel.to {
      x = F64(column) + 0.5
      roof = rail_at(track, x) + 5.4
      if plan.valley.wet[column] or ground_at(plan.valley, x) >= roof { continue }
      is_bare = true

      // It's rounded off at a portal or a river.
      is_at_end = [column - 1, column + 1].any(next => {
        plan.valley.wet.get(next) == true
          or (track.crosses(next) and not (tunnel.from <= next < tunnel.to))
      })

      expect heaps.any(heap => heap.encloses(x, roof + if is_at_end { 0.4 } else { 0.8 }))
      expect not heaps.any(heap => heap.encloses(x, roof + 1.2))
    }

    expect is_bare or heaps.is_empty()
    for heap in heaps {
      expect heap.left >= F64(tunnel.from) or not track.crosses(tunnel.from - 1)
      expect heap.right <= F64(tunnel.to) or not track.crosses(tunnel.to)
      expect is_on_dry_ground(heap, plan)

      // Each end is in the hill, off the plate, or down on the roof.
      for (x, y) in [heap.corners[0], heap.corners[heap.corners.size - 3]] {
        is_on_roof = x == x.floor() and y <= rail_at(track, x) + 5.41
        expect y <= ground_at(plan.valley, x) + 0.01 or x < 0.0 or x > 240.0 or is_on_roof
      }
    }
  }
}

test "every heap and knoll is printed behind all the works, and so behind the trams" {
  set_time_limit(120s)
  var has_met_works = false
  for (ink, mark) in Picture(grazed(each(0..40))).marks {
    expect not (has_met_works and (is_heap(ink, mark) or ink == :rock))
    if Int(Ink.bank) <= Int(ink) < Int(Ink.cloud) { has_met_works = true }
  }
}

test "a track that clips a peak goes through a knoll of rock, which has no portals" {
  plan = drawn([(:ground, [(95, 14), (120, 42), (145, 14)]), (:track, [(0, 41), (239, 41)])])
  [(_, tunnel)] = tunnels(plan) else panic("there's one tunnel")
  expect (tunnel.from, tunnel.to) == (119, 122)

  picture = Picture(plan)
  expect picture.marks_of(:dressed).all(stone => stone.top < 43.0)
  for x in [118.0, 120.5, 123.0] {
    expect picture.at(x, 43.5).fill == Ink.bore.fill
    expect picture.marks_of(:rock).any(rock => rock.encloses(x, 46.0))
  }
}

test "the dry part of every tunnel under 4 m long is bare rock, and no longer tunnel has any" {
  set_time_limit(120s)
  for plan in lone_tunnels(grazed(each(0..200))) {
    (track, tunnel) = tunnels(plan)[0]
    rocks = marks_on(Works(plan).mounds, :rock)
    if tunnel.to - tunnel.from >= 4 {
      expect rocks.is_empty()
      continue
    }

    picture = Picture(plan)
    expect picture.marks_of(:dressed).all(stone => stone.top < rail_at(track, stone.middle()) + 0.6)
    expect rocks.all(rock => is_on_dry_ground(rock, plan) and rock.top < 135.0)
    for column in tunnel.from..tunnel.to {
      x = F64(column) + 0.5
      for lift in [4.8, 5.7] {
        y = rail_at(track, x) + lift
        expect rocks.any(rock => rock.encloses(x, y)) == not plan.valley.wet[column]
      }
    }
  }
}
