// The clear sheet on top of the plate, which turns a pointer or the keyboard into strokes.
import browser
import page { Rect }
import widgets/toasts
import ./changes
import ./engraving/pen { view_box }
import ./preview
import ./rules/frame { Frame, Position, drawable_height }
import ./rules/grid { Spot, columns, meter, nearest_column, nearest_height, sky_height }
import ./rules/track { Track }
import ./studio { keyboard }

// A finger that has been this many pixels from where it landed is drawing, and not starting a
// pinch.
const pinch_slack = 20.0

// The plate can't move during a drag, so its box in the window and its frame are measured just
// once.
data Drag {
  plate: Rect,
  frame: Frame,
  last: Position,
  landing: (F64, F64)?,  // Where a finger landed, for as long as it may be starting a pinch.
}

var drag: Drag? = none

// The fingers of a pinch that haven't been lifted yet.
var pinching = Set<Int>()

// `on.aim` tells where the keyboard's brush is, whenever that needs to be seen.
pub view Surface(on.aim: Spot) {
  var nib = Spot { column: 20, height: 100 * meter }

  fn steer(event: KeyEvent) {
    if studio.brush is none or event.ctrl or event.alt or event.meta { return }
    (across, up) = if event.shift { (1, meter / 4) } else { (5, 2 * meter) }
    match event.key {
      "ArrowLeft" => @nib = within_reach(@nib.column - across, @nib.height)
      "ArrowRight" => @nib = within_reach(@nib.column + across, @nib.height)
      "ArrowUp" => @nib = within_reach(@nib.column, @nib.height + up)
      "ArrowDown" => @nib = within_reach(@nib.column, @nib.height - up)
      " " if event.repeat => {}
      " " if studio.gesture is none => studio.begin_stroke(keyboard, @nib)
      " " => lift(keyboard)
      else => return
    }

    studio.extend_stroke(keyboard, @nib)
    on.aim(@nib)
    event.prevent_default()
    event.stop_propagation()
  }

  <svg
    class="surface"
    class.drawing={studio.brush is not none}
    viewBox={view_box}
    role="application"
    aria-label="The plate. The arrow keys move the brush, finely with Shift, and Space lowers or lifts it."
    tabindex="0"
    on.pointerdown={press(event)}
    on.pointermove={follow(event)}
    on.pointerup={lift(event.id)}
    on.pointercancel={lose(event.id)}
    on.keydown={steer(event)}
    on.keyup={if event.key == "Tab" and studio.brush is not none { on.aim(@nib) }}
    on.blur={lose(keyboard)}
  >
    for i, track in preview.tracks_in_hand key i { <Highlight track={track}/> }
    if studio.gesture is some(gesture) {
      for i, piece in gesture.stroke.pieces() key i {
        <polyline class="pencil" points={piece.map(coordinates).join(" ")}/>
      }
    }
    <circle class="nib" r="130" transform="translate({coordinates(@nib)})"/>
  </svg>
}

view Highlight(track: Track) {
  spots = List.filled_by(track.rails.size, at => Spot {
    column: track.from + at,
    height: track.rails[at],
  })

  <polyline class="highlight" points={spots.map(coordinates).join(" ")}/>
}

fn press(event: PointerEvent) {
  brush = studio.brush else return
  if event.button != 0 { return }

  // The zooming frame would otherwise take this as the start of a drag.
  event.stop_propagation()
  lose(keyboard)
  if event.touch and joins_a_pinch(event.id) { return }

  plate = box_of(".surface")
  frame = frame_on(plate, box_of(".zoomable-frame"))
  start = position(plate, event.client_x, event.client_y)
  studio.begin_stroke(event.id, frame.spot(brush, start))
  if studio.gesture?.pointer != event.id { return }

  landing = if event.touch { some((event.client_x, event.client_y)) } else { none }
  @drag = Drag { plate, frame, last: start, landing }
}

// A pinch begins by dropping the first finger's stroke, and lasts until all its fingers are lifted.
fn joins_a_pinch(finger: Int) -> Bool {
  if studio.gesture is some(first) and @drag is some(held) and held.landing is not none {
    @pinching.add(first.pointer)
    studio.abandon_stroke()
    toasts.show("Choose Look to pinch and zoom.")
  }

  if @pinching.is_empty() { return false }
  @pinching.add(finger)
  true
}

fn follow(event: PointerEvent) {
  if studio.gesture?.pointer != event.id { return }

  var held = @drag else panic("a pointer's stroke begins with a press")
  for (x, y) in moves_in(event) {
    next = position(held.plate, x, y)
    studio.drag_stroke(event.id, held.frame, held.last, next)
    held.last = next
    if held.landing is some((x0, y0)) and (x - x0).hypot(y - y0) >= pinch_slack {
      held.landing = none
    }
  }

  @drag = held
}

// A busy page hears several moves as one, which could cut across a corner that the pointer went
// round.
fn moves_in(event: PointerEvent) -> List<(F64, F64)> {
  var moves = List<(F64, F64)>()
  if browser.event_of(event.handle)?.as<browser.PointerEvent>() is some(heard)
      and heard.supports("getCoalescedEvents") {
    moves = heard.get_coalesced_events().map(move => (move.client_x, move.client_y))
  }

  moves + [(event.client_x, event.client_y)]
}

fn lift(pointer: Int) {
  @pinching.swap_remove(pointer)
  if studio.gesture?.pointer == pointer { changes.make(:finish_stroke) }
}

fn lose(pointer: Int) {
  @pinching.swap_remove(pointer)
  if studio.gesture?.pointer == pointer { studio.abandon_stroke() }
}

fn box_of(selector: Str) -> Rect { page.rect(selector) else panic("the plate is on the page") }

// `x` and `y` are in pixels from the window's top left corner.
fn position(plate: Rect, x: F64, y: F64) -> Position {
  along = (x - plate.x) / plate.width * F64(columns * meter)
  up = (1.0 - (y - plate.y) / plate.height) * F64(sky_height)
  Position { x: along.round().to_int_clamped(), y: up.round().to_int_clamped() }
}

fn frame_on(plate: Rect, opening: Rect) -> Frame {
  top_left = position(plate, opening.x, opening.y)
  bottom_right = position(plate, opening.x + opening.width, opening.y + opening.height)
  Frame {
    left: max(top_left.x, 0),
    right: min(bottom_right.x, columns * meter) - 1,
    bottom: nearest_height(bottom_right.y),
    top: nearest_height(top_left.y),
  }
}

fn within_reach(column: Int, height: Int) -> Spot {
  Spot { column: nearest_column(column), height: drawable_height(height) }
}

fn coordinates(spot: Spot) -> Text {
  "{spot.column * meter + meter / 2} {sky_height - spot.height}"
}
