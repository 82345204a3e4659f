import ../rules/presets { Preset }
import ../rules/sites { level_track, over_plain }
import ../rules/line { Line }
import ../rules/sketches { level_lines, sketch }
import ../rules/valley { Valley }
import ./noise { whole }
import ./picture { grazed }

test "a lone line has no board" {
  expect signboards(Preset.blank.scene().plan()).is_empty()
  expect signboards(Preset.gorge.scene().plan()).is_empty()
}

// Each board's corners are on the plate, it's clear of the rest, and its post is on its own rails.
fn expect_sound_boards(plan: Plan, longest_post: F64) {
  boards = signboards(plan)
  expect boards.map(board => board.number) == List.filled_by(plan.lines.size, at => Int(at + 1))
  for place, board in boards {
    (x, y) = board.middle
    expect 5.3 <= x <= 234.7 and 5.3 <= y <= 129.7
    for other in boards[..place] {
      expect (x - other.middle.0).abs() > 10.6 or (y - other.middle.1).abs() > 10.6
    }

    track = plan.lines[place].track
    expect track.crosses(whole(board.foot.0))
    expect board.foot.1.is_near(F64(track.rail(whole(board.foot.0))) / 100.0, 0.3)
    expect (x - board.foot.0).abs() <= longest_post and (y - board.foot.1).abs() <= longest_post
  }
}

test "boards are whole, apart and on their lines in 200 valleys" {
  for seed in 0..200 {
    plan = grazed(seed)
    if plan.lines.size > 1 { expect_sound_boards(plan, 20.5) }
  }
}

test "six of the shortest lines in one place all get a board, even in a corner" {
  from = each(0, 115, 230)
  line = Line(over_plain(level_track(from, from + 10, each(0, 2, 60, 128, 135))))
  expect_sound_boards(Plan { valley: Valley.flat(1000), lines: List.filled(6, line) }, 25.0)
}

test "each of six stacked lines has its board nearer to it than to any other" {
  plan = level_lines(List.filled_by(6, place => (0, 239, 20 + 20 * place))).plan()
  expect_sound_boards(plan, 9.5)
  for board in signboards(plan) { expect board.middle.1.is_near(20.0 * F64(board.number), 9.5) }
}

test "a board hangs under its line when another runs close above" {
  boards = signboards(level_lines([(0, 239, 60), (0, 239, 68)]).plan())
  expect boards[0].middle.1 < 60.0 and boards[1].middle.1 > 68.0
}

test "a board keeps off a tunnel's mouth" {
  var scene = level_lines([(0, 239, 30), (0, 239, 100)])
  sketch(edit scene, :ground, [(130, 60), (239, 60)])
  plan = scene.plan()
  mouth = plan.lines[0].stretches.last()?.from else panic("a line has a stretch")
  expect (mouth - 120).abs() < 3 and (signboards(plan)[0].middle.0 - F64(mouth)).abs() >= 8.0
}
