import widgets/shortcuts
import widgets/toasts
import ./keys
import ./report { Report }
import ./rules/figures
import ./studio
import ./spyglass { Spyglass }
import ./toolbar { Actions, Tools }

view Page() {
  var listener = shortcuts.Listener()

  <main
    class="studio light"
    on.keydown={if @listener.press(event, keys.commands) is some(shortcut) { keys.run(shortcut) }}
  >
    <header>
      <h1>"Viaducts " <small>"above the"</small> " Clouds"</h1>
      <Tools/>
    </header>
    <figure>
      <div class="frame"><Spyglass/></div>
      <figcaption>{figures.caption(studio.plan)}</figcaption>
    </figure>
    <Actions/>
    <Report/>
    <toasts.ToastList/>
  </main>
}
