// Holds the page still while a brush is down, since a plate that moved would bend the stroke.
import browser
import page
import ./studio

const scrolling_keys: List<Text> = [
  "ArrowLeft", "ArrowRight", "ArrowUp", "ArrowDown", "PageUp", "PageDown", "Home", "End", " ",
]

// The caption and the report change with the works. If the page's height followed them, a scrollbar
// could come or go, or the page could lose the room that it was scrolled into.
pub var held_height: F64? = none

task hold_the_page {
  run while studio.is_brush_down

  @held_height = page.rect("main")?.height
  on_exit(() => @held_height = none)

  window.on_wheel(event => event.prevent_default(), passive: false)
  window.on_keydown(event => if would_scroll(event.key) { event.prevent_default() })

  // A scroll that was still gliding when the brush came down can only be put back.
  (left, top) = (window.scroll_x, window.scroll_y)
  window.on_scroll(_ => window.scroll_to(left, top))

  // No page can hold its plate through a change of window, so a drag is dropped before it can bend.
  frame = page.rect(".frame")
  window.on_resize(_ => if studio.is_dragging and page.rect(".frame") != frame {
    studio.abandon_stroke()
  })

  await until not studio.is_brush_down
}

// Tab scrolls to the next control. It's left to the keyboard's brush, whose stroke it drops.
fn would_scroll(key: Str) -> Bool {
  scrolling_keys.has(key) or (key == "Tab" and studio.is_dragging)
}
