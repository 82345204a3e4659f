// What the page shows, which is the finished scene with the stroke that's under way.
import ./changes
import ./rules/scene { Refusal, Scene }
import ./rules/taking { joined_line, nearest_line }
import ./rules/track { Track }
import ./studio { Gesture }

live draft = previewed(changes.finished, studio.engraved_gesture)
pub live plan = @draft.plan()

// The line that Alter or Cut has taken, as the stroke has left it so far.
pub live tracks_in_hand =
  in_hand(changes.finished.tracks, @draft.tracks, studio.engraved_gesture else studio.gesture)

fn previewed(take scene: Scene, under_way: Gesture?) -> Scene {
  if under_way is some(held) {
    // A refusal leaves the scene as it was, and is explained when the brush is lifted.
    scene.paint(held.brush, held.stroke) catch Refusal(_) {}
  }

  scene
}

fn in_hand(before: [Track], after: [Track], under_way: Gesture?) -> List<Track> {
  held = under_way else return []
  if held.brush is not :alter | :cut { return [] }
  place = nearest_line(before, held.stroke.start()) else return []
  added = after.size - before.size
  if held.brush == :cut or added == 0 { return after[place..place + 1 + added] }

  joined = joined_line(before, place, held.stroke) else panic("only a join loses a line")
  [after[min(place, joined)]]
}
