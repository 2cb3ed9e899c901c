// The row of sheets under the wall, where each animal's lines come apart from the others'.
import ./drawing/crayons { crayon_for }
import ./drawing/outline { frame, path_of }
import ./rules/cave { panels }
import ./rules/tracing { Sheet }
import ./visit
import ./walking

pub view SheetRow() {
  <nav class="panels" aria-label="Panels">
    for panel in 0..panels.size {
      <button
        class="panel plain"
        id="panel-{panel + 1}"
        aria-current={if walking.explorer.panel() == panel { "location" } else { "false" }}
        on.click={walking.walk_to_panel(panel)}
      >
        <span class="sr-only">"Walk to panel {panel + 1}: "</span>
        for sheet in visit.sheets_of(panel) { <Thumbnail sheet={sheet}/> }
      </button>
    }
  </nav>
}

view Thumbnail(sheet: Sheet) {
  <span
    class="thumbnail"
    class.begun={0 < sheet.percent < 100}
    class.finished={sheet.is_finished()}
  >
    <Drawing sheet={sheet} color={crayon_for(sheet.kind).chalk}/>
    <small>
      match sheet.percent {
        0 => "Not found"
        100 => "{sheet.kind.title}"
        else => "{sheet.percent}%"
      }
    </small>
  </span>
}

pub view Drawing(sheet: Sheet, color: Literal) {
  <svg class="drawing" viewBox="0 0 {frame.x} {frame.y}" aria-hidden="true">
    if sheet.percent == 0 {
      <text x="50%" y="68%">"?"</text>
    } else {
      <path d={path_of(sheet.lines)} stroke={color}/>
    }
  </svg>
}
