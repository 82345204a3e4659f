// The earlier drawings, which are those that other plates have replaced. They're stored newest
// first.
import ./scene { Scene }

const places = 5

// Those that the menu offers. The one that's on the plate takes none of the places.
pub fn listed(stored: [Scene], plate: Scene) -> List<Scene> {
  claim result.size <= 5 and not result.has(plate)
  claim result.size == 5 or every drawing in stored { drawing == plate or result.has(drawing) }

  var others = stored.filter(drawing => drawing != plate)
  others.truncate(places)
  others
}

// What to store when `next` replaces the plate, which is added if it `is_drawn`. A listed drawing
// is still stored while it's on the plate, so that a change to it leaves the original.
pub fn after_replacing(stored: [Scene], plate: Scene, is_drawn: Bool, next: Scene) -> List<Scene> {
  spec before = listed(stored, plate)
  claim if is_drawn and next != plate { listed(result, next).first() == plate }

  // A drawing is lost only to make room, and opening a listed one never needs any.
  claim if before.has(next) or before.size < 5 or not is_drawn {
    every drawing in before { drawing == next or listed(result, next).has(drawing) }
  }

  // Opening one in place of a sample frees its place, so there's room to undo that.
  claim if before.has(next) and not is_drawn { listed(result, next).size < 5 }

  var drawings = listed(stored, plate)
  if is_drawn { drawings.insert(0, plate) }
  if not drawings.has(next) { drawings.truncate(places) }
  drawings
}
