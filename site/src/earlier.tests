// The list of earlier drawings.
import json
import random
import test_tabs { BrowserTab, css, open_tab }
import ./hand {
  draw, open_blank_plate, open_plate, open_window, saved_lines, saved_scene, scribble, surface,
}
import ./readback { caption, messages }
import ./rules/presets { Preset }
import ./rules/scene { Scene }
import ./rules/sketches { level_lines }

with test_tabs

test "a drawing can be brought back after a look at a sample and a reload" {
  set_time_limit(120s)
  tab = open_blank_plate()
  draw(tab, "Track", [(40, 16), (89, 16)])
  open_plate(tab, "The estuary")
  tab.reload()
  open_plate(tab, "Your last drawing")
  expect caption(tab) == "50 meters of tramway, with 1 embankment"
}

test "the work of any brush outlasts a tour of every plate, and a reload" {
  set_time_limit(240s)
  tab = open_tab("/")
  open_plate(tab, "Rival companies")
  sample = tab.stored(:local, "scene")

  // This puts the brush on the upper line, where the eraser, Alter and Cut have something to take.
  for _ in 0..5 { tab.press_in(surface(), "down") }
  scribble(tab, each("Ground", "River", "Track", "Alter", "Cut", "Rub out"))
  drawing = tab.stored(:local, "scene")
  expect drawing != sample
  for preset in Preset.all { open_plate(tab, preset.title) }
  tab.reload()
  open_plate(tab, "Your last drawing")
  expect tab.stored(:local, "scene") == drawing
}

fn title(place: Int) -> Text {
  if place == 0 { "Your last drawing" } else { "{place + 1} drawings ago" }
}

fn count_listed(tab: BrowserTab) -> Int {
  tab.click("New plate")
  count = tab.texts(css("[role=menuitem]")).count(item => item.contains("drawing"))
  tab.press("escape")
  count
}

// Drawings A, B, C and so on have one track each, at heights of 20, 30, 40 m and so on. The last is
// left on the plate.
fn draw_lettered(count: Int) -> BrowserTab {
  tab = open_window(1400, 900)
  for place in 0..count {
    open_plate(tab, "A blank plate")
    height = 20 + 10 * place
    draw(tab, "Track", [(40, height), (60, height)])
  }

  tab
}

fn on_the_plate(tab: BrowserTab) -> Text { "{Char(u8(63 + saved_lines(tab)[0].2 / 10))}" }

// Reads the list by opening each drawing in turn. That brings the one before it to the front, so
// the later ones keep their places.
fn tour(tab: BrowserTab) -> Text {
  var letters = ""
  for place in 0..count_listed(tab) {
    open_plate(tab, title(place))
    letters.add(on_the_plate(tab))
  }

  letters
}

test "opening the oldest of five drawings lists the one that it replaced, and the other four" {
  set_time_limit(120s)
  tab = draw_lettered(6)
  open_plate(tab, "5 drawings ago")
  expect on_the_plate(tab) == "A" and tour(tab) == "FEDCB"
}

test "a look at the oldest of five drawings loses none, whichever way you go back" {
  set_time_limit(120s)
  tab = draw_lettered(6)
  open_plate(tab, "5 drawings ago")
  if each(false, true) { tab.click("Undo") } else { open_plate(tab, "Your last drawing") }
  tab.reload()
  expect on_the_plate(tab) == "F" and tour(tab) == "AEDCB"
}

test "a seventh drawing pushes the first off, and an undone look at the latest keeps their order" {
  set_time_limit(240s)
  tab = draw_lettered(7)
  open_plate(tab, "Your last drawing")
  expect on_the_plate(tab) == "F"
  tab.click("Undo")
  tab.reload()
  expect on_the_plate(tab) == "G" and tour(tab) == "FEDCB" and count_listed(tab) == 5
}

test "one unreadable earlier drawing hides the whole list, with no message" {
  set_time_limit(120s)
  tab = draw_lettered(3)
  expect count_listed(tab) == 2
  list = tab.stored(:local, "portfolio") else panic("a list is saved")
  tab.store(:local, "portfolio", list.replace(`"rails":[3000,`, `"rails":[3900,`))
  tab.reload()
  expect saved_lines(tab) == [(40, 60, 40, 40)] and messages(tab) == ""
  expect caption(tab).contains("21 meters")
  tab.click("New plate")
  expect tab.texts(css("[role=menuitem]"))
    == ["The great gorge", "The estuary", "Rival companies", "Through the peaks", "A blank plate"]
}

// The drawings that the menu offers, none of which may be on the plate.
fn offered(tab: BrowserTab) -> List<Scene> {
  stored = json.try_decode<List<Scene>>(tab.stored(:local, "portfolio") else "")
    else panic("a list is saved")
  (plate, count) = (saved_scene(tab), count_listed(tab))
  others = stored.filter(drawing => drawing != plate)
  expect count == min(5, others.size)
  others[..count]
}

// All that a reload would leave within reach.
fn within_reach(tab: BrowserTab) -> List<Scene> {
  plate = saved_scene(tab)
  if plate == Preset.blank.scene() { offered(tab) } else { offered(tab) + [plate] }
}

// It starts from a save of this many earlier drawings, and one more that's on the plate.
fn with_drawings(count: Size) -> BrowserTab {
  tab = open_window(1400, 900)
  drawings = List.filled_by(count + 1, at => level_lines([(140, 160, 20 + 10 * at)]))
  tab.store(:local, "scene", json.encode(drawings[0]))
  tab.store(:local, "portfolio", json.encode(drawings[1..].map(drawing => drawing)))
  tab.reload()
  tab.set_frame_rate(1)
  tab
}

test "a change to an earlier drawing leaves the original listed" {
  set_time_limit(120s)
  tab = with_drawings(2)
  (drawings, plate) = (offered(tab), saved_scene(tab))
  open_plate(tab, "Your last drawing")
  draw(tab, "River", [(40, 14)])
  expect offered(tab) == [plate] + drawings
}

test "a drawing stays on the plate if there's room to save another there, but none to keep it" {
  set_time_limit(120s)
  tab = with_drawings(5)
  before = within_reach(tab)

  // Chromium lets a site keep 5 MiB of characters. This leaves about a thousand of them.
  used = tab.stored_keys(:local).sum(key => (tab.stored(:local, key) else "").size)
  tab.store(:local, "filler", "x".repeat(5 * 1024 * 1024 - used - 1000))
  open_plate(tab, "5 drawings ago")
  expect tab.is_visible("There's no room to keep this drawing, so it stays on the plate.")
  expect tab.is_disabled("Undo") and tab.is_disabled("Redo")
  tab.reload()
  expect within_reach(tab) == before
}

test "an earlier drawing is opened if there's no room to save anything, and that can be undone" {
  set_time_limit(120s)
  tab = with_drawings(2)
  (plate, shown) = (saved_scene(tab), tab.texts(css(".report tbody tr")))
  tab.set_storage_full(true)
  open_plate(tab, "Your last drawing")
  expect tab.texts(css(".report tbody tr")) != shown and saved_scene(tab) == plate
  expect not messages(tab).contains("stays on the plate")
  tab.click("Undo")
  expect tab.texts(css(".report tbody tr")) == shown
}

type Step = look | change | blank | undo | redo | reload

// Returns whether the step opened a listed drawing, or undid or redid that. `done` and `undone`
// have the same answer for each step that Undo and Redo could take.
fn take_step(
  tab: BrowserTab,
  step: Step,
  place: Int,
  edit done: List<Bool>,
  edit undone: List<Bool>,
) -> Bool {
  before = saved_scene(tab)
  match step {
    :look => {
      drawings = offered(tab)
      open_plate(tab, title(place % drawings.size))
      expect saved_scene(tab) == drawings[place % drawings.size]
    }
    :change => {
      tab.click("River")
      for key in ["right", "space", "space"] { tab.press_in(surface(), key) }
    }
    :blank => open_plate(tab, "A blank plate")
    :undo => {
      was_look = done.pop() else return false
      tab.click("Undo")
      undone.push(was_look)
      return was_look
    }
    :redo => {
      was_look = undone.pop() else return false
      tab.click("Redo")
      done.push(was_look)
      return was_look
    }
    :reload => {
      tab.reload()
      done.clear()
      undone.clear()
      return true
    }
  }

  if saved_scene(tab) != before {
    done.push(step == :look)
    undone.clear()
  }

  step == :look
}

test "no look loses a drawing, and nor does undoing or redoing one, whatever came before" {
  set_time_limit(240s)
  count = each(2, 4, 5)
  tab = with_drawings(count)
  var rng = random.new(u64(count)), done = List<Bool>(), undone = List<Bool>()

  // The first steps change a drawing that was opened, so that it drops off the list, and undo it
  // all.
  var steps: List<Step> = [:look, :change, :look, :undo, :undo, :undo, :redo, :redo, :redo]
  kinds: List<Step> = [
    :look, :look, :look, :undo, :undo, :undo, :redo, :redo, :change, :blank, :reload,
  ]
  for _ in 0..20 { steps.push(kinds[rng.below(kinds.size)]) }
  for at, step in steps {
    before = within_reach(tab)
    was_look =
      take_step(tab, step, if at == 0 { count - 1 } else { rng.below(5) }, edit done, edit undone)
    after = within_reach(tab)

    // A blank plate may push the oldest off, even when it's Undo that brings that back.
    is_blank = saved_scene(tab) == Preset.blank.scene()
    if was_look and not (is_blank and before.size == 6) {
      expect before.all(drawing => after.has(drawing))
    }
  }
}
