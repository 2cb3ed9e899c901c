// The list with which she lifts a finished panel's animals off the wall, and the button that opens
// it.
import icons { Icon }
import ./chalk
import ./drawing/crayons { crayon_for }
import ./lifting
import ./rules/bestiary { Kind }
import ./rules/evidence { Evidence }
import ./rules/layers { Refusal }
import ./visit

// It goes while the list is open, since on a phone it would hide much of what's left of the wall.
pub view LayersButton() {
  if lifting.evidence is not none and not lifting.is_open {
    <button id="layers" on.click={lifting.open()}><Icon name={icons.layers}/>"Layers"</button>
  }
}

pub fn close_list() {
  if not lifting.is_open { return }
  lifting.close()
  Window.focus("layers")
}

// It isn't a dialog, since she goes on using the wall. Its buttons are never removed or truly
// disabled, which would lose the keyboard's focus.
pub view LayerList(evidence: Evidence) {
  var refused: (Kind, Refusal)? = none

  // A refusal goes once it's no longer the reason, as when she has read the last ring.
  live standing = match @refused {
    some((kind, refusal)) if lifting.layers.refusal(evidence, kind) == refusal => @refused
    else => none
  }

  fn lift(kind: Kind) {
    @refused = lifting.layers.refusal(evidence, kind).map(refusal => (kind, refusal))
    lifting.lift(kind)
  }

  fn put_one_back() {
    @refused = none
    lifting.put_one_back()
  }

  <section class="layers" aria-labelledby="layers-title" tabindex="-1" autofocus>
    <h2 id="layers-title">"The layers of panel {evidence.panel + 1}"</h2>
    <ul>
      for kind in evidence.kinds {
        is_lifted = lifting.layers.has_lifted(evidence.panel, kind)
        <li class.refused={@standing?.0 == kind}>
          <span style.border-color={crayon_for(kind).chalk}>{kind.title}</span>
          <button
            aria-label={if is_lifted { "Lifted: {kind.noun()}" } else { "Lift the {kind.noun()}" }}
            aria-disabled={is_lifted}
            on.click={lift(kind)}
          >
            if is_lifted { "Lifted" } else { "Lift" }
          </button>
        </li>
      }
    </ul>
    <p role="status">
      if @standing is some((kind, refusal)) {
        <span key={kind}>{refusal.words()}</span>
      } else if visit.imprint is not none and chalk.is_shown {
        "Dashes mark the rock that it was fitted to."
      } else {
        "Lift one to see what lies under it."
      }
    </p>
    <footer>
      <button aria-disabled={lifting.layers.lifted.is_empty()} on.click={put_one_back()}>
        "Put one back"
      </button>
      <button class="ghost" on.click={close_list()}>"Close"</button>
    </footer>
  </section>
}
