import test_tabs { BoundingBox, BrowserTab, css, wait }
import ./playing { Player, all_ten, arrive, fourth_panel, is_within, journal_with, open_layers }
import ./rules/cave { Cave, panels }
import ./rules/crossings { crossings_in }
import ./rules/geometry { distance, point }
import ./rules/journal { key_of }

with test_tabs

fn Player.rows(self) -> List<Text> { @tab.texts(css(".layers li")) }

fn Player.status(self) -> Text { @tab.texts(css(".layers p")).join("") }

const invitation = "Lift one to see what lies under it."

test "a panel has Layers once it's finished, and nothing lifts until its rings are read" {
  set_time_limit(120s)
  var player = arrive(journal_with([1]))
  tab = copy player.tab
  player.walk_to_panel(2)
  expect not tab.is_visible("Layers")
  tab.store(:local, key_of(1), journal_with([1, 2]))
  wait(1s)
  tab.click("Layers")
  wait(2s)
  expect player.rows() == ["Grazing mare Lift", "Watchful hind Lift"]
  expect player.status() == invitation and tab.value("Slant of the light") == "100"
  for name in ["grazing mare", "watchful hind"] {
    expect player.lift(name) == "Read this panel's rings first."
  }

  // The ring can be read without closing the list.
  tab.click("Examine crossing 1")
  tab.click(css(".answers button", text: "B Watchful hind"))
  tab.press("escape")
  expect player.status() == invitation
  expect player.lift("grazing mare") == "The watchful hind was cut over it."
  expect player.lift("watchful hind") == "Lifted"
  expect player.status() == "Dashes mark the rock that it was fitted to."
  expect player.lift("grazing mare") == "Lifted"
  expect player.rows() == ["Grazing mare Lifted", "Watchful hind Lifted"]
  player.put_one_back()
  expect player.rows() == ["Grazing mare Lift", "Watchful hind Lifted"]
  player.put_one_back()
  expect player.rows() == ["Grazing mare Lift", "Watchful hind Lift"]
  expect tab.attribute("Put one back", "aria-disabled") == "true"
}

test "where the rings leave the order open, either animal may go first" {
  set_time_limit(120s)
  player = open_layers(journal_with(fourth_panel, crossings: all_ten, cave: 10), 4)
  expect player.rows()
    == ["Galloping horse Lift", "Grazing mare Lift", "Red deer stag Lift", "Steppe bison Lift"]
  expect player.lift("red deer stag") == "The galloping horse was cut over it."
  expect player.lift("grazing mare") == "Lifted"
  player.put_one_back()
  expect player.lift("galloping horse") == "Lifted"
  expect player.lift("red deer stag") == "The grazing mare was cut over it."
}

test "a tangle with no ring needs none read, and either animal may go first" {
  set_time_limit(120s)
  var player = arrive(journal_with([1, 2], cave: 327)).begin()
  player.walk_to_panel(2)
  expect player.tab.count(css(".ring")) == 0
  expect player.hint() == "You have drawn every animal here. Walk along the wall to find more."
  player.tab.click("Layers")
  for name in ["red deer stag", "steppe bison"] {
    expect player.lift(name) == "Lifted"
    player.put_one_back()
  }
}

test "the keyboard alone opens the list, lifts, puts back and closes it, and keeps its place" {
  set_time_limit(120s)
  player = arrive(journal_with([0]))
  tab = player.tab
  tab.press_in("Layers", "enter")
  for key in ["tab", "space"] { tab.press(key) }
  expect player.rows() == ["Galloping horse Lifted"] and tab.is_focused("Lifted: galloping horse")

  // A second press of either button does nothing more.
  for key in ["space", "tab", "enter", "enter"] { tab.press(key) }
  expect player.rows() == ["Galloping horse Lift"] and tab.is_focused("Put one back")
  for key in each(["escape"][..], ["tab", "enter"][..]) { tab.press(key) }
  expect player.rows() == [] and tab.is_focused("Layers")
}

fn area(box: BoundingBox) -> F64 { box.width * box.height }

// Whether all of the list is in view and off the wall, which has at least half of the room it had.
fn list_fits(tab: BrowserTab, wall_before: BoundingBox) -> Bool {
  (wall, list) = (tab.bounding_box(css(".wall")), tab.bounding_box(css(".layers")))
  parts = tab.bounding_boxes(css(".layers :is(li > span, button, p)"))
  not list.overlaps(wall)
    and area(wall) >= area(wall_before) / 2.0
    and is_within(list, tab.bounding_box(css(".cave")))
    and parts.all(part => is_within(part, list) and parts.count(it => it.overlaps(part)) == 1)
    and not tab.overflows_horizontally(css(".layers, .layers li, .layers button"))
}

test "on a small phone, either way up, a whole panel comes apart and goes back by touch" {
  set_time_limit(180s)
  player = arrive(journal_with(all_ten, crossings: all_ten), has_touch_screen: true)
  (tab, (width, height)) = (player.tab, each((320, 568), (568, 320)))
  tab.resize(width, height)
  tab.tap("Hold the torch to one side")
  tab.tap(css("#panel-4"))
  wait(4s)
  wall_before = tab.bounding_box(css(".wall"))
  tab.tap("Layers")
  wait(3s)

  // She's in the middle of the panel, and nothing hides its rings.
  (wall, rings) = (tab.bounding_box(css(".wall")), tab.bounding_boxes(css(".ring")))
  controls = tab.bounding_boxes(css(".walk:enabled, .layers"))
  expect rings.size == 3
  expect rings.all(ring => is_within(ring, wall) and not controls.any(it => it.overlaps(ring)))
  facing = Player { tab, place: panels[3].middle.x }
  middle = point(rings[0].x - wall.x, rings[0].y - wall.y) + rings[0].width / 2.0
  expect distance(middle, facing.on_screen(crossings_in(Cave(1))[3].at)) < 2.0

  buttons = tab.bounding_boxes(css(".layers button"))
  expect buttons.all(button => button.width >= 44.0 and button.height >= 44.0)
  tab.tap("Lift the grazing mare")
  wait(1s)
  expect player.status() == "The walking horse was cut over it."
  expect tab.bounding_boxes(css(".layers button")) == buttons
  for i, name in ["steppe bison", "watchful hind", "walking horse", "grazing mare"] {
    tab.tap("Lift the {name}")
    wait(1s)
    expect player.rows().count(row => row.ends_with("Lifted")) == i + 1
    expect list_fits(tab, wall_before) and tab.bounding_boxes(css(".layers button")) == buttons
  }

  for left in reverse 0..4 {
    tab.tap("Put one back")
    expect player.rows().count(row => row.ends_with("Lifted")) == left
  }

  tab.tap("Close")
  expect tab.bounding_box(css(".wall")) == wall_before
}

// This panel has the longest names.
test "the list fits, and leaves half of the wall, in any window as large as a small phone" {
  set_time_limit(300s)
  journal = journal_with(fourth_panel, crossings: all_ten, cave: 10)
  player = open_layers(journal, 4, has_touch_screen: each(false, true))
  tab = player.tab
  windows = [320, 390, 512, 568, 767, 768, 1280]
    .flat_map(
      width => [320, 390, 511, 512, 568, 591, 592, 768, 1024].map(height => (width, height))
    )
    .filter(((width, height)) => max(width, height) >= 568)
  tab.click("Close")
  var walls = List<BoundingBox>()
  for (width, height) in windows {
    tab.resize(width, height)
    walls.push(tab.bounding_box(css(".wall")))
  }

  tab.click("Layers")
  for name in ["red deer stag", "galloping horse"] {
    _ = player.lift(name)
    for i, (width, height) in windows {
      tab.resize(width, height)
      expect (width, height, list_fits(tab, walls[i])) == (width, height, true)
    }
  }
}

test "opening the list on the way to a panel lowers the torch just where it would have at the panel" {
  set_time_limit(120s)
  tab = arrive(journal_with(fourth_panel)).tab
  tab.click(css("#panel-4"))
  tab.click("Layers")
  wait(5s)
  expect Player { tab, place: panels[3].middle.x }.is_flame_at(point(3200, 130))
}
