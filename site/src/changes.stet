// The scene on the plate, and every change to it. Each change is saved, and is a step of Undo.
import storage
import extra/undo { History }
import widgets/toasts
import ./earlier
import ./rules/presets { Preset }
import ./rules/scene { Refusal, Scene }
import ./studio
import ./traffic

pub type Change = finish_stroke | open(Preset) | reopen(Scene) | undo | redo

// How a scene came to be on the plate. Opening one replaces a drawing, which then has to be kept.
type Origin = painted | opened

data Version { scene: Scene, origin: Origin }

var origin = Origin.opened
var history = History<Version>.new(max_steps: 200)

// After a change in another tab, Undo here would wipe out that tab's work.
live saved = storage.slot("scene", Preset.gorge.scene(), on.outside_change: @history.clear())

// This leaves out any stroke that's under way.
pub live finished = @saved.value
pub live earlier_drawings = earlier.drawings_besides(@finished)
pub live can_undo = @history.can_undo()
pub live can_redo = @history.can_redo()

// The next change sets the save aside, which stops this task and so takes its toast away.
task own_up_to_a_lost_drawing {
  run while @saved.is_unreadable

  apology = "Your last drawing couldn't be read, so here is a sample."
  _ = await toasts.show_with_button(apology, "OK", kind: :warning, duration: 0s)
}

pub fn make(change: Change) {
  // A tab that has been frozen may not have heard of another tab's save.
  @saved.read_again()

  before = Version { scene: @finished, origin: @origin }
  match change {
    :finish_stroke => finish_stroke(before)
    :open(preset) => open(preset, before)
    :reopen(drawing) => reopen(drawing, before)
    :undo => step_back(before)
    :redo => step_forward(before)
  }

  studio.abandon_stroke()
}

fn finish_stroke(before: Version) {
  gesture = studio.gesture else return
  var painted = copy before.scene
  painted.paint(gesture.brush, gesture.stroke) catch refusal {
    toasts.show(explanation(refusal))
    return
  }

  save(painted, :painted)
  record_step(before, :painted)
  if gesture.brush is :track | :alter | :cut { traffic.restart() }
}

fn open(preset: Preset, before: Version) {
  studio.pick_up(if preset == :blank { :ground } else { :track })
  save(preset.scene(), :opened)
  record_step(before, :opened)
  traffic.restart()
}

// With room to save the plate but not the list, a reload would lose the drawing that gave way. A
// browser tells whether it has room only by saving, so this isn't a step until the save has stood.
fn reopen(drawing: Scene, before: Version) {
  studio.pick_up(:track)
  save(drawing, :opened)
  if not @saved.has_failed and earlier.failed_to_keep(before.scene) {
    save(before.scene, :opened)
    toasts.show("There's no room to keep this drawing, so it stays on the plate.")
  } else {
    record_step(before, :opened)
  }

  traffic.restart()
}

// In the middle of a stroke, Undo takes back only that stroke.
fn step_back(before: Version) {
  var version = copy before
  if not studio.is_brush_down and @history.undo(edit version) {
    save(version.scene, before.origin)
    @origin = version.origin
  }
}

fn step_forward(before: Version) {
  var version = copy before
  if @history.redo(edit version) {
    save(version.scene, version.origin)
    @origin = version.origin
  }
}

// `step` is the kind of step that's being made, undone or redone. So no drawing gives way to
// another plate without being kept, even by Undo or Redo.
fn save(next: Scene, step: Origin) {
  if next == @finished { return }
  if step == :opened { earlier.note_replacement(@finished, next) }
  @saved.set(next)
}

// A change that left the scene as it was isn't a step.
fn record_step(before: Version, step: Origin) {
  if before.scene == @finished { return }
  @history.record(before)
  @origin = step
}

table explanation(refusal: Refusal) -> Str {
  :too_short        => "That's too short for a tram. Drag sideways to lay a track."
  :too_many_tracks  => "The valley has room for six lines. Rub one out first."
  :nothing_to_erase => "There's no track or river there. To change the ground, draw over it."
  :no_line_near     => "Start on the line that you want to change."
  :too_narrow       => "Drag sideways along the line."
  :too_steep        => "That's too steep for a tram. Start further back."
}
