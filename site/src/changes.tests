// Undo, and the save.
import test_tabs { css, open_tab, wait }
import ./hand { draw, open_blank_plate, open_plate, scribble }
import ./readback { caption, marks, piers }

with test_tabs

test "Undo and Redo step through strokes and new plates" {
  tab = open_blank_plate()
  draw(tab, "Track", [(40, 30), (80, 30)])
  drawn = piers(tab)
  tab.click("Undo")
  expect piers(tab).is_empty()
  tab.click("Undo")
  expect marks(tab, "water").size == 1 and tab.is_disabled("Undo")
  tab.click("Redo")
  tab.click("Redo")
  expect piers(tab) == drawn and tab.is_disabled("Redo")
}

test "a stroke that does nothing is explained, and isn't a step to undo" {
  tab = open_tab("/")
  draw(tab, "Track", [(40, 120)])
  expect tab.has_text(css(".toasts"), "too short for a tram")
  draw(tab, "Rub out", [(40, 120)])
  expect tab.has_text(css(".toasts"), "no track or river there")
  expect tab.is_disabled("Undo")
}

test "a drawing is still there after a reload, and so is an Undo" {
  tab = open_blank_plate()
  draw(tab, "Track", [(40, 16), (89, 16)])
  draw(tab, "Track", [(100, 5), (119, 5)])
  tab.click("Undo")
  tab.reload()
  expect caption(tab) == "50 meters of tramway, with 1 embankment"
}

test "two tabs share a plate, and neither can undo the other's work" {
  (first, second) = (open_blank_plate(), open_tab("/"))
  expect first.is_enabled("Undo")
  open_plate(second, "The estuary")
  expect caption(first).contains("1 iron girder") and first.is_disabled("Undo")
}

test "a damaged save gives way to the first plate" {
  tab = open_tab("/")
  usual = caption(tab)
  tab.store(:local, "scene", `{"valley":{"ground":[1],"wet":[true]},"tracks":[]}`)
  tab.reload()
  expect caption(tab) == usual
}

const apology = "Your last drawing couldn't be read, so here is a sample."

test "an unreadable save is owned up to at each opening, until it has been set aside" {
  set_time_limit(120s)
  tab = open_tab("/")
  gorge = caption(tab)
  expect not tab.is_visible(apology)
  tab.store(:local, "scene", "oops")
  for _ in 0..2 {
    tab.reload()
    expect caption(tab) == gorge and tab.is_visible(apology)
  }

  draw(tab, "Track", [(40, 100), (89, 100)])
  expect tab.stored(:local, "scene.unread") == "oops" and not tab.is_visible(apology)
  tab.reload()
  expect not tab.is_visible(apology)
}

// A save that's written by hand, of level ground with one wet column. Heights are in centimeters.
fn save_of(tracks: [Text], ground: Int = 1400, is_sample: Bool = false) -> Text {
  heights = List.filled(240, "{ground}").join(",")
  wet = List.filled_by(240, column => "{column == 120}").join(",")
  valley = "\{\"ground\":[{heights}],\"wet\":[{wet}]}"
  "\{\"valley\":{valley},\"tracks\":[{tracks.join(",")}],\"is_sample\":{is_sample}}"
}

// It's level, but for a step up to its last meter.
fn saved_track(from: Int, length: Size, height: Int, step: Int = 0) -> Text {
  rails = List.filled_by(length, at => "{if at == length - 1 { height + step } else { height }}")
  "\{\"from\":{from},\"rails\":[{rails.join(",")}]}"
}

test "a save that breaks a rule of the tracks gives way to the first plate, and is set aside" {
  set_time_limit(120s)
  tab = open_tab("/")
  (usual, sound) = (caption(tab), saved_track(40, 10, 1600))
  save = each(
    save_of([saved_track(40, 1, 1600)]),
    save_of([sound, saved_track(60, 9, 1600)]),
    save_of([saved_track(40, 10, 1600, step: 51)]),
    save_of([sound, saved_track(60, 10, 1600, step: -51)]),
    save_of([saved_track(231, 10, 1600)]),
    save_of([saved_track(40, 10, 13501)]),
    save_of(List.filled(7, sound)),
  )
  tab.store(:local, "scene", save)
  expect caption(tab) == usual
  tab.reload()
  expect caption(tab) == usual
  open_plate(tab, "A blank plate")
  expect tab.stored(:local, "scene.unread") == save
}

test "the visitor is told just when a sample has taken a save's place, however late they look" {
  set_time_limit(120s)
  tab = open_tab("/")
  tab.click("Stop the tram")
  (usual, sound) = (caption(tab), save_of([saved_track(40, 10, 1600)]))
  save = each(
    sound,
    sound[..sound.size / 2],
    "",
    "null",
    "\{}",
    save_of([]),
    save_of([], ground: -1),
    save_of([saved_track(40, 9, 1600)]),
    save_of([saved_track(40, 10, 13500)], is_sample: true),
  )
  tab.store(:local, "scene", save)
  if each(false, true) {
    tab.reload()
    tab.click("Stop the tram")
  }

  wait(10m)
  expect tab.is_visible(apology) == (caption(tab) == usual)
}

test "a save of the shortest and steepest tracks is opened" {
  tab = open_tab("/")
  tracks = [saved_track(40, 10, 1600, step: 50), saved_track(230, 10, 1600, step: -50)]
  tab.store(:local, "scene", save_of(tracks))
  tab.reload()
  expect caption(tab) == "20 meters of tramway, with 2 embankments"
}

test "a harmless save that no brush could make is built by the usual rules" {
  tab = open_tab("/")
  tab.store(:local, "scene", save_of([saved_track(110, 20, 13500)], ground: 0))
  tab.reload()
  expect caption(tab) == "20 meters of tramway, with 7 arches in 7 tiers"
  expect (marks(tab, "keystone").size, marks(tab, "water").size) == (7, 1)
}

test "a saved sample of six lines makes way for a first track" {
  tab = open_tab("/")
  save = save_of(List.filled(6, saved_track(40, 10, 1600)), is_sample: true)
  tab.store(:local, "scene", save)
  tab.reload()

  // They're all at one height, so only the first is embanked. Opening them rewrites nothing.
  expect caption(tab) == "60 meters of tramway, with 5 iron girders and 1 embankment"
  expect tab.stored(:local, "scene") == save
  draw(tab, "Track", [(40, 16), (89, 16)])
  expect caption(tab) == "50 meters of tramway, with 1 embankment"
}

test "a tab that slept through another's track keeps it when it adds its own" {
  tab = open_blank_plate()
  tab.store(:local, "scene", save_of([saved_track(40, 50, 1600)]), is_heard: false)
  draw(tab, "Track", [(140, 16), (159, 16)])
  expect caption(tab) == "70 meters of tramway, with 2 embankments"
}

// What's saved after one step, and after undoing that, once another tab has replaced the drawing.
fn saves_after(step: Str, is_heard: Bool) -> List<Text?> {
  tab = open_tab("/", browser: "{is_heard}")
  for title in ["The estuary", "A blank plate"] { open_plate(tab, title) }
  tab.click("Undo")
  tab.store(:local, "scene", save_of([saved_track(10, 50, 10000)]), is_heard: is_heard)
  match step {
    "Undo" | "Redo" => tab.press(if step == "Undo" { "ctrl+z" } else { "ctrl+shift+z" })
    "A blank plate" => open_plate(tab, step)
    else => scribble(tab, step)
  }

  after_step = tab.stored(:local, "scene")
  tab.press("ctrl+z")
  [after_step, tab.stored(:local, "scene")]
}

test "each step starts from the newest save, whether or not this tab has heard of it" {
  set_time_limit(240s)
  step =
    each("Ground", "River", "Track", "Alter", "Cut", "Rub out", "Undo", "Redo", "A blank plate")
  expect saves_after(step, false) == saves_after(step, true)
}

test "drawing goes on when the browser's storage is full" {
  tab = open_tab("/")
  tab.set_storage_full(true)
  open_plate(tab, "The estuary")
  expect caption(tab).contains("1 iron girder")
}

test "strokes add up, and can be undone, while none of them can be saved" {
  tab = open_blank_plate()
  tab.set_storage_full(true)
  for from in [40, 80, 120] { draw(tab, "Track", [(from, 16), (from + 19, 16)]) }
  tab.click("Undo")
  expect caption(tab) == "40 meters of tramway, with 2 embankments"
}
