// The keyboard's shortcuts.
import widgets/shortcuts { Command }
import ./changes
import ./rules/scene { Brush }
import ./studio

pub type Shortcut = pick_up(Brush?) | undo | redo | abandon

pub const commands: List<Command<Shortcut>> = [
  Command { id: :pick_up(Brush.ground), label: "Draw ground", keys: "g" },
  Command { id: :pick_up(Brush.river), label: "Draw a river", keys: "r" },
  Command { id: :pick_up(Brush.track), label: "Draw a track", keys: "t" },
  Command { id: :pick_up(Brush.alter), label: "Alter a line", keys: "a" },
  Command { id: :pick_up(Brush.cut), label: "Cut a line", keys: "c" },
  Command { id: :pick_up(Brush.eraser), label: "Rub out", keys: "e" },
  Command { id: :pick_up(none), label: "Look", keys: "l" },
  Command { id: :abandon, label: "Drop a stroke", keys: "escape" },
  Command { id: :undo, label: "Undo", keys: "mod+z" },
  Command { id: :redo, label: "Redo", keys: "mod+shift+z" },
]

pub fn run(shortcut: Shortcut) {
  match shortcut {
    :pick_up(brush) => studio.pick_up(brush)
    :undo => changes.make(:undo)
    :redo => changes.make(:redo)
    :abandon => studio.abandon_stroke()
  }
}
