// The tools, and the buttons that act on the whole plate.
import browser
import icons { Icon }
import widgets/menus
import ./changes
import ./engraving/print { print }
import ./preview
import ./rules/presets { Preset }
import ./rules/scene { Brush }
import ./studio
import ./traffic

pub view Tools() {
  <div class="tools" role="group" aria-label="Tools">
    <Tool brush={Brush.ground}><Icon name={icons.mountain}/>"Ground"</Tool>
    <Tool brush={Brush.river}><Icon name={icons.waves}/>"River"</Tool>
    <Tool brush={Brush.track}><Icon name={icons.train_track}/>"Track"</Tool>
    <Tool brush={Brush.alter}><Icon name={icons.spline}/>"Alter"</Tool>
    <Tool brush={Brush.cut}><Icon name={icons.scissors}/>"Cut"</Tool>
    <Tool brush={Brush.eraser}><Icon name={icons.eraser}/>"Rub out"</Tool>
    <Tool brush={none}><Icon name={icons.hand}/>"Look"</Tool>
  </div>
  <p class="hint" aria-live="polite">{hint(studio.brush)}</p>
}

view Tool(brush: Brush?, children: view()) {
  <button aria-pressed={studio.brush == brush} on.click={studio.pick_up(brush)}>children()</button>
}

fn hint(brush: Brush?) -> Str {
  chosen = brush else return "Double-click or pinch to count the stones. Drag to look around."
  match chosen {
    :ground => "Drag a skyline across the plate. Make the valley deep."
    :river => "Drag from bank to bank. A wide river will need iron."
    :track if changes.finished.tracks.is_empty() =>
      "Drag a line across the sky, and the arches will follow."
    :track if changes.finished.is_sample =>
      "Drag a line across the sky. It will be built in place of this sample."
    :track => "Drag another line, or Alter one. A line over another will need iron."
    :alter => "Start on a line to redraw it, lengthen it or join it to another."
    :cut => "Drag along a line to take that part of it away."
    :eraser => "Touch a track or a river to take it away."
  }
}

pub view Actions() {
  <div class="actions">
    <button class="ghost" disabled={not changes.can_undo} on.click={changes.make(:undo)}>
      <Icon name={icons.undo_2}/>"Undo"
    </button>
    <button class="ghost" disabled={not changes.can_redo} on.click={changes.make(:redo)}>
      <Icon name={icons.redo_2}/>"Redo"
    </button>
    <button class="ghost" on.click={traffic.start_or_stop()}>
      if traffic.is_running {
        <Icon name={icons.pause}/>"Stop the tram"
      } else {
        <Icon name={icons.play}/>"Run the tram"
      }
    </button>
    <button
      class="ghost"
      disabled={preview.plan.lines.is_empty()}
      on.click={if studio.is_riding { studio.pick_up(:track) } else { studio.ride_along() }}
    >
      <Icon name={icons.tram_front}/>
      if studio.is_riding { "Step off" } else { "Ride along" }
    </button>
    <menus.Menu class="ghost">
      view label() { <Icon name={icons.images}/>"New plate" }
      for preset in Preset.all {
        <menus.MenuItem on.click={changes.make(:open(preset))}>{preset.title}</menus.MenuItem>
      }
      for i, drawing in changes.earlier_drawings key i {
        <menus.MenuItem on.click={changes.make(:reopen(drawing))}>
          if i == 0 { "Your last drawing" } else { "{i + 1} drawings ago" }
        </menus.MenuItem>
      }
    </menus.Menu>
    <button class="ghost" on.click={save_print()}>
      <Icon name={icons.download}/>"Save a print"
    </button>
  </div>
}

fn save_print() {
  Files.download(File([print(preview.plan, traffic.seconds)], "viaduct.svg"))
}
