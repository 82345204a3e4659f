import widgets/toasts
import ./plate { Plate }
import ./toolbar { Actions, Tools }

view Page() {
  <main class="studio light">
    <header>
      <h1>"Viaducts " <small>"above the"</small> " Clouds"</h1>
      <Tools/>
    </header>
    <figure>
      <div class="frame"><Plate/></div>
    </figure>
    <Actions/>
    <toasts.ToastList/>
  </main>
}
