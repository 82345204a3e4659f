// The page's state: the scene, the tool in hand and the stroke that's under way.
import storage
import extra/undo { History }
import widgets/toasts
import ./earlier
import ./traffic
import ./rules/frame { Frame, Position }
import ./rules/grid { Spot }
import ./rules/presets { Preset }
import ./rules/scene { Brush, Refusal, Scene }
import ./rules/stroke { Stroke }
import ./rules/taking { joined_line, nearest_line }
import ./rules/track { Track }

// No real pointer has this id.
pub const keyboard = -2

// `pointer` says whose stroke it is, so that a second finger can't bend it or end it.
pub data Gesture { pointer: Int, brush: Brush, stroke: Stroke }

// A step of Undo. Each plate that's opened gets a new number, and a stroke leaves that as it is.
data Version { scene: Scene, plate_number: Int }

// With no brush, dragging moves the view.
pub var brush: Brush? = Brush.track
pub var gesture: Gesture? = none
pub var is_riding = false
pub live is_dragging = @gesture is some(held) and held.pointer != keyboard

var engraved_gesture: Gesture? = none
var plate_number = 0
var history = History<Version>.new(max_steps: 200)

// After a change in another tab, Undo here would wipe out that tab's work. A tab that has been
// frozen may not have heard of such a change, so each step reads this again before it saves.
live saved = storage.slot("scene", Preset.gorge.scene(), on.outside_change: @history.clear())
pub live finished = @saved.value

// The next change sets the save aside, which stops this task and so takes its toast away.
task own_up_to_a_lost_drawing {
  run while @saved.is_unreadable

  apology = "Your last drawing couldn't be read, so here is a sample."
  _ = await toasts.show_with_button(apology, "OK", kind: :warning, duration: 0s)
}

pub live earlier_drawings = earlier.drawings_besides(@finished)

pub live can_undo = @history.can_undo()
pub live can_redo = @history.can_redo()

// This includes the stroke that's under way, so the arches grow behind the brush.
live draft = previewed(@finished, @engraved_gesture)
pub live plan = @draft.plan()

// The line that Alter or Cut has taken, as the stroke has left it so far.
pub live tracks_in_hand = in_hand(@finished.tracks, @draft.tracks, @engraved_gesture else @gesture)

// Engraving the plate takes longer than a frame. So the pencil line follows every move, and the
// engraving catches up with it after a pause, which leaves time to hear the pointer.
task follow_the_brush {
  run while @gesture is not none

  loop {
    await sleep(40ms)
    @engraved_gesture = @gesture
  }
}

fn previewed(take scene: Scene, under_way: Gesture?) -> Scene {
  if under_way is some(held) {
    // A refusal leaves the scene as it was, and is explained when the brush is lifted.
    scene.paint(held.brush, held.stroke) catch Refusal(_) {}
  }

  scene
}

fn in_hand(before: [Track], after: [Track], under_way: Gesture?) -> List<Track> {
  held = under_way else return []
  if held.brush is not :alter | :cut { return [] }
  place = nearest_line(before, held.stroke.start()) else return []
  added = after.size - before.size
  if held.brush == :cut or added == 0 { return after[place..place + 1 + added] }

  joined = joined_line(before, place, held.stroke) else panic("only a join loses a line")
  [after[min(place, joined)]]
}

pub fn pick_up(chosen: Brush?) {
  abandon_stroke()
  @brush = chosen
  @is_riding = false
}

pub fn ride_along() {
  pick_up(none)
  @is_riding = true
  if not traffic.is_running { traffic.start_or_stop() }
}

task end_a_ride_with_no_tram {
  run while @is_riding and @finished.tracks.is_empty()

  pick_up(:track)
}

pub fn begin_stroke(pointer: Int, spot: Spot) {
  if @gesture is some(held) and held.pointer != pointer { return }
  @gesture = @brush.map(chosen => Gesture { pointer, brush: chosen, stroke: Stroke(spot) })
}

pub fn extend_stroke(pointer: Int, spot: Spot) {
  if @gesture?.pointer != pointer { return }
  if edit @gesture is some(held) { held.stroke.extend_to(spot) }
}

pub fn drag_stroke(pointer: Int, frame: Frame, from: Position, to: Position) {
  if @gesture?.pointer != pointer { return }
  if edit @gesture is some(held) { frame.trace(edit held.stroke, held.brush, from, to) }
}

pub fn finish_stroke(pointer: Int) {
  held = @gesture else return
  if held.pointer != pointer { return }
  abandon_stroke()

  @saved.read_again()
  var painted = copy @finished
  painted.paint(held.brush, held.stroke) catch refusal {
    toasts.show(explanation(refusal))
    return
  }

  change_to(Version { scene: painted, plate_number: @plate_number })
  if held.brush is :track | :alter | :cut { traffic.restart() }
}

pub fn abandon_stroke() {
  @gesture = none
  @engraved_gesture = none
}

pub fn open(preset: Preset) {
  pick_up(if preset == :blank { :ground } else { :track })
  change_plate(preset.scene())
}

pub fn reopen(drawing: Scene) {
  pick_up(:track)
  @saved.read_again()
  (before, steps) = (current(), copy @history)
  change_plate(drawing)

  // With room to save the plate but not the list, a reload would lose the drawing that gave way.
  if not @saved.has_failed and earlier.failed_to_keep(before.scene) {
    put_up(before)
    @history = steps
    toasts.show("There's no room to keep this drawing, so it stays on the plate.")
  }
}

fn change_plate(next: Scene) {
  @saved.read_again()
  change_to(Version { scene: next, plate_number: @plate_number + 1 })
  traffic.restart()
}

// In the middle of a stroke, this takes back only that stroke.
pub fn go_back() {
  @saved.read_again()
  var previous = current()
  if @gesture is none and @history.undo(edit previous) { put_up(previous) }
  abandon_stroke()
}

pub fn go_forward() {
  @saved.read_again()
  var later = current()
  if @history.redo(edit later) { put_up(later) }
  abandon_stroke()
}

fn change_to(next: Version) {
  if next.scene == @finished { return }
  @history.record(current())
  put_up(next)
}

fn current() -> Version { Version { scene: @finished, plate_number: @plate_number } }

// No drawing gives way to another plate without being kept, even by Undo or Redo.
fn put_up(next: Version) {
  if next.plate_number != @plate_number { earlier.note_replacement(@finished, next.scene) }
  @plate_number = next.plate_number
  @saved.set(next.scene)
}

table explanation(refusal: Refusal) -> Str {
  :too_short        => "That's too short for a tram. Drag sideways to lay a track."
  :too_many_tracks  => "The valley has room for six lines. Rub one out first."
  :nothing_to_erase => "There's no track or river there. To change the ground, draw over it."
  :no_line_near     => "Start on the line that you want to change."
  :too_narrow       => "Drag sideways along the line."
  :too_steep        => "That's too steep for a tram. Start further back."
}
