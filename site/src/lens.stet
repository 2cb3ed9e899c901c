// The magnifying glass, with which the explorer works out which of two grooves was cut later.
import browser
import icons { Icon }
import widgets/dialog
import ./drawing/crayons { crayon_for }
import ./drawing/lit_rock { LitRock }
import ./lifting
import ./rules/cave { wall_height }
import ./rules/close_up { close_up_size, magnified }
import ./rules/crossings { Crossing }
import ./rules/geometry { Point, point }
import ./rules/lettering { Label, lettering_of }
import ./rules/light { Light }
import ./sheets { Drawing }
import ./visit
import ./walking

// A crossing gets its ring once its panel is traced, since before that it would be in the way. The
// ring goes with its newer animal, which is always lifted before its older one.
pub view Rings() {
  var examined: Crossing? = none
  live left = F64(walking.explorer.view_left())
  live width = F64(walking.explorer.view_width)

  for i, crossing in visit.crossings key i {
    is_there = visit.has_finished(crossing.panel) and not lifting.is_lifted(crossing.newer.animal)
    if is_there and @left < crossing.at.x < @left + @width {
      is_read = visit.is_read(crossing)
      <button
        class="ring plain"
        class.read={is_read}
        aria-label="Examine crossing {i + 1}"
        style.left="{(crossing.at.x - @left) / @width * 100.0}%"
        style.top="{crossing.at.y / F64(wall_height) * 100.0}%"
        on.click={@examined = crossing}
      >
        <Icon name={if is_read { icons.check } else { icons.search }}/>
      </button>
    }
  }

  if @examined is some(crossing) { <Lens crossing={crossing} on.close={@examined = none}/> }
}

view Lens(crossing: Crossing, on.close) {
  var is_mistaken = false

  fn answer(animal: Int) {
    @is_mistaken = animal != crossing.newer.animal
    if not @is_mistaken { visit.mark_read(crossing) }
  }

  lettering = lettering_of(crossing, visit.sheets) else return

  <dialog.Dialog class="lens" aria-label="A crossing, close up" on.close={on.close()}>
    <h2>"Which groove was cut later?"</h2>
    <CloseUp crossing={crossing} labels={lettering.labels()}/>
    <p role="status">
      if visit.is_read(crossing) {
        "Yes. {lettering.verdict()}"
      } else if @is_mistaken {
        "Look again. That groove stops where the other goes through it."
      } else {
        "The later groove runs straight through, and the earlier one is blocked."
      }
    </p>
    if not visit.is_read(crossing) {
      <div class="answers">
        for label in lettering.labels() {
          chalk = crayon_for(label.sheet.kind).chalk
          <button on.click={answer(label.sheet.animal)}>
            <span class="letter" style.background-color={chalk}>{label.letter.text}</span>
            <Drawing sheet={label.sheet} color={chalk}/>
            <span class="name">{label.sheet.kind.title}</span>
          </button>
        }
      </div>
    }
    <button
      class={if visit.is_read(crossing) { "primary" } else { "ghost" }}
      autofocus={visit.is_read(crossing)}
      on.click={on.close()}
    >
      "Back to the wall"
    </button>
  </dialog.Dialog>
}

view CloseUp(crossing: Crossing, labels: [Label]) {
  // The light starts halfway between the two grooves, where it shows them both.
  var degrees = degrees_of(crossing.older.heading + crossing.newer.heading)

  fn show(canvas: HTMLCanvasElement) {
    pen = canvas.get_context("2d") else return
    var rock = LitRock(pen, visit.rock_around(crossing) else return)
    loop {
      rock.show(light_from(@degrees), 0, close_up_size)
      _ = await Window.next_frame()
    }
  }

  <div
    class="glass"
    on.pointermove={
      @degrees = degrees_of(point(event.x - event.width / 2.0, event.y - event.height / 2.0))
    }
  >
    <canvas role="img" aria-label="Two grooves that cross" on.mount={await show(element)}></canvas>
    for label in labels { <Dots label={label} middle={crossing.at}/> }
  </div>
  <label class="slant">
    <span>"Turn the light"</span>
    <input type="range" min="-180" max="180" value={edit @degrees}/>
  </label>
}

// A dot with the animal's letter and color at each end of its groove.
view Dots(label: Label, middle: Point) {
  for i, dot in magnified(label.dots, middle) key i {
    <span
      class="dot letter"
      title={label.sheet.kind.title}
      style.left="{dot.x / F64(close_up_size) * 100.0}%"
      style.top="{dot.y / F64(close_up_size) * 100.0}%"
      style.background-color={crayon_for(label.sheet.kind).chalk}
    >
      {label.letter.text}
    </span>
  }
}

fn degrees_of(direction: Point) -> Int {
  direction.y.atan2(direction.x).to_degrees().to_int_clamped()
}

fn light_from(degrees: Int) -> Light {
  angle = F64(degrees).to_radians()
  at = point(angle.cos(), angle.sin()) * 1200.0 + F64(close_up_size) / 2.0
  Light { at, lift: 420.0, reach: 3600.0 }
}
