import site
import ./sheets { SheetRow }
import ./stage { Wall }
import ./controls { SlantSlider, WalkButtons }

const config = site.Config { base: "./", wasm: ["site/src/rules/camera"] }

view Page() {
  <main class="cave dark">
    <header>
      <h1>"Horses by Torchlight"</h1>
      <SlantSlider/>
    </header>
    <div class="stage"><Wall/><WalkButtons/></div>
    <SheetRow/>
  </main>
}
