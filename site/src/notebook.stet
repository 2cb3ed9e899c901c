// The notebook of clean drawings that the explorer leaves with.
import browser
import icons { Icon }
import widgets/dialog
import ./drawing/crayons { crayon_for }
import ./drawing/outline { group_of }
import ./drawing/poster { poster }
import ./rules/cave { panels }
import ./rules/journal { CaveNumber, last_cave }
import ./rules/plan { Plan, plan_of }
import ./rules/tracing { Sheet }
import ./saving
import ./sharing { LinkButton }
import ./sheets { Drawing }
import ./visit

live finished = visit.sheets.filter(sheet => sheet.is_finished())
live left_to_draw = visit.sheets.size - @finished.size
live is_full = @finished.size > 0 and @left_to_draw == 0

live plans = List
  .filled_by(panels.size, panel => panel)
  .filter_map(panel => plan_of(try visit.evidence(panel), visit.sheets))

pub view NotebookButton() {
  var is_open = false

  <button id="notebook" class.primary={@is_full} on.click={@is_open = true}>
    <Icon name={icons.book_open}/>
    "Notebook ({@finished.size})"
  </button>
  if @is_open { <Notebook on.close={@is_open = false}/> }
}

view Notebook(on.close) {
  action leave() {
    skip if running

    if await leave_or_stay() { await on.close() }
  }

  <dialog.Dialog class="notebook light" aria-label="Notebook" on.close={on.close()}>
    <hgroup>
      <h2 tabindex="-1" autofocus>"The animals of cave {saving.cave_number}"</h2>
      <p>{summary()}</p>
    </hgroup>
    <LinkButton key={saving.cave_number} cave={saving.cave_number}/>
    <div class="plates">
      for sheet in @finished { <Plate sheet={sheet}/> }
    </div>
    <div class="plans">
      for plan in @plans { <PanelPlan plan={plan}/> }
    </div>
    <OtherCaves/>
    <footer>
      <button class="ghost" on.click={on.close()}>"Back to the wall"</button>
      if saving.cave_number < last_cave {
        <button class="ghost" on.click={leave()}>"Leave for a new cave"</button>
      }
      <button class="primary" disabled={@finished.is_empty()} on.click={download()}>
        <Icon name={icons.download}/>
        "Save the drawings"
      </button>
    </footer>
  </dialog.Dialog>
}

view Plate(sheet: Sheet) {
  <figure>
    <Drawing sheet={sheet} color={crayon_for(sheet.kind).ink}/>
    <figcaption>
      <h3>{sheet.kind.title}</h3>
      for i, overlap in visit.overlaps(sheet.panel) key i {
        if overlap.over == sheet.kind { <small>"Cut over the {overlap.under.noun()}"</small> }
      }
    </figcaption>
  </figure>
}

view PanelPlan(plan: Plan) {
  group = group_of(plan.sheets)

  <section class="plan">
    <h3>{plan.title}</h3>
    <svg
      class="drawing"
      viewBox="0 0 {group.size.x} {group.size.y}"
      role="img"
      aria-label="The animals of {plan.title}, as they lie on the wall"
    >
      for i, sheet in plan.sheets {
        <path d={group.paths[i]} stroke={crayon_for(sheet.kind).ink}/>
      }
    </svg>
    <ul aria-label="Key">
      for sheet in plan.sheets {
        <li><span style.border-color={crayon_for(sheet.kind).ink}></span>{sheet.kind.title}</li>
      }
    </ul>
    for note in plan.notes { <p>{note}</p> }
  </section>
}

view OtherCaves() {
  var caves: List<CaveNumber> = []

  task keep_up {
    restart on saving.cave_number

    loop {
      @caves = saving.find_other_caves()
      await Window.wait_for(["storage", "visibilitychange", "focus"])

      // Another tab saves at each move of a stroke, which is too often to read every journal.
      await sleep(500ms)
    }
  }

  if not @caves.is_empty() {
    <nav class="other-caves" aria-labelledby="other-caves-title">
      <h3 id="other-caves-title">"Your other caves"</h3>
      <ul>
        for cave in @caves { <li><CaveLink cave={cave}/></li> }
      </ul>
    </nav>
  }
}

// Work that couldn't be saved is only in this tab, so while there's any, it opens another.
view CaveLink(cave: CaveNumber) {
  // The router would only change the address, which is read just as the page loads.
  fn follow(event: PointerEvent) {
    if saving.has_failed or event.ctrl or event.meta or event.shift or event.alt { return }
    event.prevent_default()
    window.location.assign("?cave={cave}")
  }

  <a
    href="?cave={cave}"
    target={if saving.has_failed { "_blank" }}
    rel="noopener"
    on.click={follow(event)}
  >
    "Cave {cave}"
  </a>
}

fn summary() -> Text {
  if @finished.is_empty() {
    "The pages are blank. Trace most of an animal, and its clean drawing goes here."
  } else if @is_full {
    "All {@finished.size} are untangled, and the wall is as you found it."
  } else {
    "{@finished.size} drawn, and {@left_to_draw} still in the rock."
  }
}

// Returns false if she stays. The journal refuses to leave unasked if there's anything in it.
fn leave_or_stay() -> Bool {
  from = saving.stay
  saving.leave_cave(from, has_agreed: false)
  if saving.stay != from { return true }
  has_agreed = await dialog.confirm(
    "Leave this cave?",
    detail: "Your work in this cave will be wiped. Save any drawings that you want first.",
    accept: "Leave",
    decline: "Stay",
  )

  if has_agreed { saving.leave_cave(from, has_agreed) }
  has_agreed
}

fn download() {
  Files.download(
    File([poster(@finished, @plans)], "cave-{saving.cave_number}.svg", type: "image/svg+xml")
  )
}
