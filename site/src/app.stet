import site
import ./stage { Wall }
import ./visit

const config = site.Config { base: "./", wasm: ["site/src/rules/camera"] }

view Page() {
  <main class="cave dark">
    <header><h1>"Horses by Torchlight"</h1></header>
    <div class="stage"><Wall/></div>
    <footer><SlantSlider/></footer>
  </main>
}

view SlantSlider() {
  live percent = (visit.explorer.goal.slant * 100.0).round().to_int_clamped()

  <label class="slant">
    <span>"Head on"</span>
    <input
      type="range"
      aria-label="Slant of the light"
      min="0"
      max="100"
      value={@percent}
      on.input={visit.set_slant(F64(value) / 100.0)}
    />
    <span>"Slanting"</span>
  </label>
}
