// What the page shows, which is the finished scene with the stroke that's under way.
import ./changes
import ./rules/scene { Refusal, Scene }
import ./rules/taking { nearest_line }
import ./rules/track { Track }
import ./studio { Gesture }

// `reworked` is what the stroke has made of the line that it took. It's none until the stroke is
// engraved, and for as long as it would be refused.
data Draft { scene: Scene, reworked: List<Track>? = none }

live draft = drafted(changes.finished, studio.engraved_gesture)

// Going through `scene` keeps the works from being planned again unless that has changed.
live scene = @draft.scene
pub live plan = @scene.plan()

// The line that Alter or Cut has taken, as the stroke has left it so far.
pub live tracks_in_hand = @draft.reworked
  else taken_line(changes.finished.tracks, studio.engraved_gesture else studio.gesture)

fn drafted(take scene: Scene, under_way: Gesture?) -> Draft {
  held = under_way else return Draft { scene }

  // A refusal leaves the scene as it was, and is explained when the brush is lifted.
  reworked = scene.paint(held.brush, held.stroke) catch Refusal(_) { return Draft { scene } }
  Draft { scene, reworked }
}

fn taken_line(tracks: [Track], under_way: Gesture?) -> List<Track> {
  held = under_way else return []
  if held.brush is not :alter | :cut { return [] }
  place = nearest_line(tracks, held.stroke.start()) else return []
  [tracks[place]]
}
