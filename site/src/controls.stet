// The buttons and the slider that walk along the wall and tilt the light.
import icons { Icon }
import ./rules/cave { panels }
import ./visit

pub view WalkButtons() {
  <button
    class="walk back plain"
    aria-label="Walk back"
    disabled={visit.explorer.panel() == 0}
    on.click={visit.walk_to_panel(visit.explorer.panel() - 1)}
  >
    <Icon name={icons.chevron_left}/>
  </button>
  <button
    class="walk on plain"
    aria-label="Walk on"
    disabled={visit.explorer.panel() == panels.size - 1}
    on.click={visit.walk_to_panel(visit.explorer.panel() + 1)}
  >
    <Icon name={icons.chevron_right}/>
  </button>
}

pub view SlantSlider() {
  live percent = (visit.explorer.goal.slant * 100.0).round().to_int_clamped()

  <label class="slant">
    <span>"Head on"</span>
    <input
      type="range"
      aria-label="Slant of the light"
      min="0"
      max="100"
      value={@percent}
      on.input={visit.set_slant(F64(value) / 100.0)}
    />
    <span>"Slanting"</span>
  </label>
}
