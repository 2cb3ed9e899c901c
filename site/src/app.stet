import site
import widgets/dialog
import widgets/toasts
import ./controls { SlantSlider, TracingSwitch, WalkButtons }
import ./guide { Hint, Welcome }
import ./layer_list { LayerList, LayersButton, close_list }
import ./lens { Rings }
import ./lifting
import ./notebook { NotebookButton }
import ./saving
import ./sharing { BrowserCopier, Copier }
import ./sheets { SheetRow }
import ./stage { Wall }
import ./walking

const config = site.Config { base: "./", wasm: ["site/src/rules/camera"] }

with Copier = BrowserCopier {}

view Page() {
  <main class="cave dark" on.keydown.escape={close_list()}>
    <header>
      <h1>"Horses by Torchlight"</h1>
      <div class="settings"><SlantSlider/><TracingSwitch/></div>
      <NotebookButton/>
    </header>
    <div class="scene" class.opened={lifting.is_open}>
      <div class="stage" key={saving.stay}>
        <Wall/>
        <div class="rings"><Rings/></div>
        <WalkButtons/>
        if not walking.has_begun { <Welcome/> } else if not lifting.is_open { <Hint/> }
        <LayersButton/>
      </div>
      if lifting.is_open and lifting.evidence is some(evidence) { <LayerList evidence={evidence}/> }
    </div>
    <SheetRow/>
    <toasts.ToastList/>
    <dialog.ConfirmDialog/>
  </main>
}
