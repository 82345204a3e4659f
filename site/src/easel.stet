// Holds the page and the zoom still while a brush is down, since a moving plate would bend strokes.
import browser
import page
import extra/zoomable { Zoom }
import ./rules/grid { Spot }
import ./spyglass
import ./studio

const scrolling_keys: List<Text> = [
  "ArrowLeft", "ArrowRight", "ArrowUp", "ArrowDown", "PageUp", "PageDown", "Home", "End", " ",
]

// The caption and the report change with the works. If the page's height followed them, a scrollbar
// could come or go, or the page could lose the room that it was scrolled into.
pub var held_height: F64? = none

task hold_the_page {
  run while studio.is_brush_down

  @held_height = page.rect("main")?.height
  on_exit(() => @held_height = none)

  window.on_wheel(event => event.prevent_default(), passive: false)
  window.on_keydown(event => if would_scroll(event.key) { event.prevent_default() })

  // A scroll that was still gliding when the brush came down can only be put back.
  (left, top) = (window.scroll_x, window.scroll_y)
  window.on_scroll(_ => window.scroll_to(left, top))

  // No page can hold its plate through a change of window, so a drag is dropped before it can bend.
  frame = page.rect(".frame")
  window.on_resize(_ => if studio.is_dragging and page.rect(".frame") != frame {
    studio.abandon_stroke()
  })

  await until not studio.is_brush_down
}

// Tab scrolls to the next control. It's left to the keyboard's brush, whose stroke it drops.
fn would_scroll(key: Str) -> Bool {
  scrolling_keys.has(key) or (key == "Tab" and studio.is_dragging)
}

var held_zoom = Zoom.new()

task hold_the_view {
  run while studio.is_brush_down

  @held_zoom = spyglass.zoom
  loop {
    await until spyglass.zoom != @held_zoom
    spyglass.return_to(@held_zoom)
  }
}

// While a brush is down, the view changes only to keep the keyboard's brush in sight.
pub fn keep_in_sight(spot: Spot) {
  if studio.is_dragging { return }

  spyglass.bring_into_view(spot)
  @held_zoom = spyglass.zoom
}

// A change of view takes a moment to glide into place, and a drag may begin before it has.
task pause_a_glide {
  run while studio.is_dragging

  picture = document.query_selector(".zoomable-picture") else panic("the plate is on the page")
  glides = picture.get_animations()
  for glide in glides {
    glide.pause()

    // A pause would wait for the next frame, unless it's given a time.
    if glide.current_time?.as_number() is some(time) { glide.current_time = time }
  }

  on_exit(() => for glide in glides { glide.play() })
  await until not studio.is_dragging
}
