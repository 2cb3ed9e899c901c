import test_tabs { css, wait }
import ./playing { Player, all_ten, arrive, fourth_panel, journal_with, open_layers }
import ./rules/journal { journal_key }

with test_tabs

fn Player.rows(self) -> List<Text> { @tab.texts(css(".layers li")) }

fn Player.status(self) -> Text { @tab.texts(css(".layers p")).join("") }

const invitation = "Lift one to see what lies under it."

test "a panel has Layers once it's finished, and nothing lifts until its rings are read" {
  set_time_limit(120s)
  var player = arrive(journal_with([1]))
  tab = copy player.tab
  player.walk_to_panel(2)
  expect not tab.is_visible("Layers")
  tab.store(:local, journal_key, journal_with([1, 2]))
  wait(1s)
  tab.click("Layers")
  wait(2s)
  expect player.rows() == ["Grazing mare Lift", "Watchful hind Lift"]
  expect player.status() == invitation and tab.value("Slant of the light") == "100"
  for name in ["grazing mare", "watchful hind"] {
    expect player.lift(name) == "Read this panel's rings first."
  }

  // The ring can be read without closing the list.
  tab.click("Examine crossing 1")
  tab.click(css(".answers button", text: "B Watchful hind"))
  tab.press("escape")
  expect player.status() == invitation
  expect player.lift("grazing mare") == "The watchful hind was cut over it."
  expect player.lift("watchful hind") == "Lifted"
  expect player.status() == "Dashes mark the rock that it was fitted to."
  expect player.lift("grazing mare") == "Lifted"
  expect player.rows() == ["Grazing mare Lifted", "Watchful hind Lifted"]
  player.put_one_back()
  expect player.rows() == ["Grazing mare Lift", "Watchful hind Lifted"]
  player.put_one_back()
  expect player.rows() == ["Grazing mare Lift", "Watchful hind Lift"]
  expect tab.attribute("Put one back", "aria-disabled") == "true"
}

test "where the rings leave the order open, either animal may go first" {
  set_time_limit(120s)
  player = open_layers(journal_with(fourth_panel, crossings: all_ten, cave: 10), 4)
  expect player.rows()
    == ["Galloping horse Lift", "Grazing mare Lift", "Red deer stag Lift", "Steppe bison Lift"]
  expect player.lift("red deer stag") == "The galloping horse was cut over it."
  expect player.lift("grazing mare") == "Lifted"
  player.put_one_back()
  expect player.lift("galloping horse") == "Lifted"
  expect player.lift("red deer stag") == "The grazing mare was cut over it."
}

test "the keyboard alone opens the list, lifts, puts back and closes it, and keeps its place" {
  set_time_limit(120s)
  player = arrive(journal_with([0]))
  tab = player.tab
  tab.press_in("Layers", "enter")
  for key in ["tab", "space"] { tab.press(key) }
  expect player.rows() == ["Galloping horse Lifted"] and tab.is_focused("Lifted: galloping horse")

  // A second press of either button does nothing more.
  for key in ["space", "tab", "enter", "enter"] { tab.press(key) }
  expect player.rows() == ["Galloping horse Lift"] and tab.is_focused("Put one back")
  for key in each(["escape"][..], ["tab", "enter"][..]) { tab.press(key) }
  expect player.rows() == [] and tab.is_focused("Layers")
}
