// The earlier drawings that New plate lists. Unlike Undo, they outlast a reload.
import storage
import ./rules/earlier { after_replacing, listed }
import ./rules/presets { Preset }
import ./rules/scene { Scene }

// Visitors' browsers already have their earlier drawings under this key, so it can't be renamed.
live slot = storage.slot("portfolio", List<Scene>())

pub fn drawings_besides(plate: Scene) -> List<Scene> { listed(@slot.value, plate) }

// Brings the list up to date when `next` takes the place of what's on the plate.
pub fn note_replacement(plate: Scene, next: Scene) {
  is_drawn = is_drawing(plate)
  if is_drawn or is_drawing(next) {
    @slot.change(drawings => drawings = after_replacing(drawings, plate, is_drawn, next))
  }
}

// Whether a scene that has just been replaced is a drawing that the list had no room to save.
pub fn failed_to_keep(replaced: Scene) -> Bool { @slot.has_failed and is_drawing(replaced) }

fn is_drawing(scene: Scene) -> Bool { Preset.all.all(preset => preset.scene() != scene) }
