import widgets/shortcuts
import widgets/toasts
import ./easel
import ./keys
import ./plate { Plate }
import ./preview
import ./report { Report }
import ./rules/figures
import ./spyglass { Spyglass }
import ./toolbar { Actions, Tools }

view Page() {
  var listener = shortcuts.Listener()

  <main
    class="light"
    class.held={easel.held_height is not none}
    style.height={if easel.held_height is some(pixels) { "{pixels}px" } else { none }}
    on.keydown={if @listener.press(event, keys.commands) is some(shortcut) { keys.run(shortcut) }}
  >
    <div class="studio">
      <header>
        <h1>"Viaducts " <small>"above the"</small> " Clouds"</h1>
        <Tools/>
      </header>
      <figure>
        <div class="frame"><Spyglass><Plate/></Spyglass></div>
        <figcaption>{figures.caption(preview.plan)}</figcaption>
      </figure>
      <Actions/>
      <Report/>
    </div>
    <toasts.ToastList/>
  </main>
}
