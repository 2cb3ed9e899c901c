// The button that copies a link to a cave.
import browser
import icons { Icon }
import ./rules/journal { CaveNumber }
import ./rules/link { link_to }

// A test can't make the real clipboard refuse, so it's behind a port.
pub port Copier {
  put(text: Str) within forever -> copied | refused
}

pub data BrowserCopier {}

pub BrowserCopier is Copier {
  fn put(self, text: Str) -> Copier.put {
    if await Clipboard.write(text) { :copied } else { :refused }
  }
}

type Outcome = copied | refused(link: Text)

pub view LinkButton(cave: CaveNumber) {
  var outcome: Outcome? = none

  action copy_link() {
    skip if running

    @outcome = none
    link = link_to(window.location.origin + window.location.pathname, cave)
    @outcome = if await Copier.put(link) is :copied { :copied } else { :refused(link) }
    Window.scroll_into_view("link-outcome")
  }

  <div class="sharing">
    <button class="ghost" on.click={copy_link()}>
      <Icon name={icons.link}/>
      "Copy a link to this cave"
    </button>
    <p id="link-outcome" role="status">
      if @outcome is some(:copied) { "Link copied." }
      if @outcome is some(:refused(link)) {
        "This browser wouldn't copy it, so here it is: "

        // It's selected for her, since that can't be done by keyboard.
        <span class="address" on.mount={window.get_selection()?.select_all_children(element)}>
          {link}
        </span>
      }
    </p>
  </div>
}
