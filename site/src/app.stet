import widgets/toasts
import ./report { Report }
import ./rules/figures
import ./studio
import ./spyglass { Spyglass }
import ./toolbar { Actions, Tools }

view Page() {
  <main class="studio light">
    <header>
      <h1>"Viaducts " <small>"above the"</small> " Clouds"</h1>
      <Tools/>
    </header>
    <figure>
      <div class="frame"><Spyglass/></div>
      <figcaption>{figures.caption(studio.plan)}</figcaption>
    </figure>
    <Actions/>
    <Report/>
    <toasts.ToastList/>
  </main>
}
