// The words that tell the explorer what to try next.
import ./hands
import ./visit
import ./walking

// With the light any straighter than this, the hint asks her to lower it.
const least_good_slant = 0.6

pub view Welcome() {
  <section class="welcome">
    <h2>"Seen head on, the wall looks blank."</h2>
    <p>
      "Ten animals are scratched into this rock, fitted to its bulges and laid one over another. "
      "Their grooves are so shallow that only slanting light will find them."
    </p>
    <button class="primary" autofocus on.click={begin(by_key: event.click_count == 0)}>
      "Hold the torch to one side"
    </button>
  </section>
}

fn begin(by_key: Bool) {
  walking.begin()
  if by_key { Window.focus("wall") }
}

pub view Hint() {
  <p class="hint" role="status">{advice()}</p>
}

fn advice() -> Str {
  panel = walking.explorer.panel()
  here = visit.sheets_of(panel)
  if walking.explorer.goal.slant < least_good_slant {
    "The light is too straight to show the grooves well. Slide it toward Slanting."
  } else if hands.mishap == :nothing {
    "No groove shows there. Move the flame so that its light falls across the line."
  } else if hands.mishap == :other_groove {
    "That groove belongs to another animal. Start a new stroke to follow it."
  } else if here.all(sheet => sheet.percent == 0) {
    "Drag the flame to move the light. Draw along any groove that you can see."
  } else if here.any(sheet => 0 < sheet.percent < 100) {
    "A line hides when the light runs along it. Click the rock to send the flame there."
  } else if here.any(sheet => sheet.percent == 0) {
    "Another animal is tangled up in this rock."
  } else if visit.crossings.any(
    crossing => crossing.panel == panel and not visit.is_read(crossing)
  ) {
    "Which groove was cut later? Put the lens to a ring, where two grooves cross."
  } else if visit.sheets.any(sheet => not sheet.is_finished()) {
    "You have drawn every animal here. Walk along the wall to find more."
  } else {
    "You have drawn every animal in the cave. They're all in your notebook."
  }
}
