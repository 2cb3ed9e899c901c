// The magnifying glass, with which the explorer works out which of two animals came first.
import browser
import icons { Icon }
import widgets/dialog
import ./drawing/crayons { crayon_for }
import ./drawing/lit_rock { LitRock }
import ./rules/cave { wall_height }
import ./rules/crossings { Crossing, Strand, close_up_size, magnified }
import ./rules/geometry { Point, point }
import ./rules/light { Light }
import ./sheets { Drawing }
import ./visit
import ./walking

// A crossing gets its ring once its panel is traced, since before that it would be in the way.
pub view Rings() {
  var examined: Crossing? = none
  live left = F64(walking.explorer.left())
  live width = F64(walking.explorer.view_width)

  for i, crossing in visit.crossings key i {
    if visit.is_ready(crossing) and @left < crossing.at.x < @left + @width {
      is_read = visit.is_read(crossing)
      <button
        class="ring plain"
        class.read={is_read}
        aria-label="Examine crossing {i + 1}"
        style.left="{(crossing.at.x - @left) / @width * 100.0}%"
        style.top="{crossing.at.y / F64(wall_height) * 100.0}%"
        on.click={@examined = crossing}
      >
        <Icon name={if is_read { icons.check } else { icons.search }}/>
      </button>
    }
  }

  if @examined is some(crossing) { <Lens crossing={crossing} on.close={@examined = none}/> }
}

view Lens(crossing: Crossing, on.close) {
  var is_mistaken = false

  fn answer(animal: Int) {
    @is_mistaken = animal != crossing.newer.animal
    if not @is_mistaken { visit.mark_read(crossing) }
  }

  <dialog.Dialog class="lens" aria-label="A crossing, close up" on.close={on.close()}>
    <h2>"Which groove was cut later?"</h2>
    <CloseUp crossing={crossing}/>
    <p role="status">
      if visit.is_read(crossing) {
        "Yes. {visit.verdict_on(crossing)}"
      } else if @is_mistaken {
        "Look again. That groove stops where the other goes through it."
      } else {
        "The later groove runs straight through, and the earlier one is blocked."
      }
    </p>
    if not visit.is_read(crossing) {
      <div class="answers">
        for sheet in visit.sheets {
          if sheet.animal == crossing.older.animal or sheet.animal == crossing.newer.animal {
            <button on.click={answer(sheet.animal)}>
              <Drawing sheet={sheet} color={crayon_for(sheet.kind).chalk}/>
              {sheet.kind.title}
            </button>
          }
        }
      </div>
    }
    <button
      class={if visit.is_read(crossing) { "primary" } else { "ghost" }}
      autofocus={visit.is_read(crossing)}
      on.click={on.close()}
    >
      "Back to the wall"
    </button>
  </dialog.Dialog>
}

view CloseUp(crossing: Crossing) {
  // The light starts halfway between the two grooves, where it shows them both.
  var degrees = degrees_of(crossing.older.heading + crossing.newer.heading)

  fn show(canvas: HTMLCanvasElement) {
    pen = canvas.get_context("2d") else return
    var rock = LitRock(pen, visit.rock_around(crossing) else return)
    loop {
      rock.show(light_from(@degrees), 0, close_up_size)
      _ = await Window.next_frame()
    }
  }

  <div
    class="glass"
    on.pointermove={
      @degrees = degrees_of(point(event.x - event.width / 2.0, event.y - event.height / 2.0))
    }
  >
    <canvas role="img" aria-label="Two grooves that cross" on.mount={await show(element)}></canvas>
    <Tags strand={crossing.older} middle={crossing.at}/>
    <Tags strand={crossing.newer} middle={crossing.at}/>
  </div>
  <label class="slant">
    <span>"Turn the light"</span>
    <input type="range" min="-180" max="180" value={edit @degrees}/>
  </label>
}

// A dot of the animal's color at each end of its groove.
view Tags(strand: Strand, middle: Point) {
  sheet = visit.sheet_of(strand.animal) else return

  for i, tag in magnified(strand.tags, middle) key i {
    <span
      class="tag"
      title={sheet.kind.title}
      style.left="{tag.x / F64(close_up_size) * 100.0}%"
      style.top="{tag.y / F64(close_up_size) * 100.0}%"
      style.background-color={crayon_for(sheet.kind).chalk}
    ></span>
  }
}

fn degrees_of(direction: Point) -> Int {
  direction.y.atan2(direction.x).to_degrees().to_int_clamped()
}

fn light_from(degrees: Int) -> Light {
  angle = F64(degrees).to_radians()
  at = point(angle.cos(), angle.sin()) * 1200.0 + F64(close_up_size) / 2.0
  Light { at, lift: 420.0, reach: 3600.0 }
}
