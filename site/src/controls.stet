// The controls that walk along the wall, tilt the light and hide the tracing.
import icons { Icon }
import ./chalk
import ./walking

pub view WalkButtons() {
  <WalkButton label="Walk back" direction={-1.0}/>
  <WalkButton label="Walk on" direction={1.0}/>
}

view WalkButton(label: Str, direction: F64) {
  live stop = walking.explorer.next_stop(direction)

  <button
    class="walk plain"
    class.onward={direction > 0.0}
    aria-label={label}
    disabled={@stop is none}
    on.click={walking.walk_and_draw_flame_in(@stop else return)}
  >
    <Icon name={if direction > 0.0 { icons.chevron_right } else { icons.chevron_left }}/>
  </button>
}

pub view TracingSwitch() {
  <label class="tracing">
    <input
      type="checkbox"
      role="switch"
      checked={chalk.is_shown}
      on.change={chalk.set_shown(checked)}
    />
    "Tracing"
  </label>
}

pub view SlantSlider() {
  live percent = (walking.explorer.goal.slant * 100.0).round().to_int_clamped()

  <label class="slant">
    <span>"Head on"</span>
    <input
      type="range"
      aria-label="Slant of the light"
      min="0"
      max="100"
      value={@percent}
      on.input={walking.set_slant(F64(value) / 100.0)}
    />
    <span>"Slanting"</span>
  </label>
}
