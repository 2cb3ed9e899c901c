import site
import widgets/dialog
import widgets/toasts
import ./controls { SlantSlider, TracingSwitch, WalkButtons }
import ./guide { Hint, Welcome }
import ./lens { Rings }
import ./notebook { NotebookButton }
import ./sheets { SheetRow }
import ./stage { Wall }
import ./visit
import ./walking

const config = site.Config { base: "./", wasm: ["site/src/rules/camera"] }

view Page() {
  <main class="cave dark">
    <header>
      <h1>"Horses by Torchlight"</h1>
      <div class="settings"><SlantSlider/><TracingSwitch/></div>
      <NotebookButton/>
    </header>
    <div class="stage" key={visit.cave_number}>
      <Wall/>
      <div class="rings"><Rings/></div>
      <WalkButtons/>
      if walking.has_begun { <Hint/> } else { <Welcome/> }
    </div>
    <SheetRow/>
    <toasts.ToastList/>
    <dialog.ConfirmDialog/>
  </main>
}
