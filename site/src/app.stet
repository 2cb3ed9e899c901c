import site
import ./stage { Wall }
import ./controls { SlantSlider, WalkButtons }

const config = site.Config { base: "./", wasm: ["site/src/rules/camera"] }

view Page() {
  <main class="cave dark">
    <header><h1>"Horses by Torchlight"</h1></header>
    <div class="stage"><Wall/><WalkButtons/></div>
    <footer><SlantSlider/></footer>
  </main>
}
