import test_tabs { BoundingBox, BrowserTab, css, open_blank_tab, wait }
import ./drawing/outline { path_of }
import ./playing { all_ten, arrive, fourth_panel, journal_with }
import ./rules/cave { Cave }
import ./rules/geometry { point }
import ./rules/journal { key_of }

with test_tabs

const one_point = `{"cave":1,"tracing":{"spots":[7]}}`

test "an animal that's traced goes in the notebook, whole, and in the saved file" {
  set_time_limit(240s)
  player = arrive()
  (tab, horse) = (player.tab, Cave(1).animals[0])
  tab.click("Notebook (0)")
  expect tab.has_text(css(".notebook"), "The pages are blank.")
    and tab.is_disabled("Save the drawings")
  tab.click("Back to the wall")

  player.trace_all([horse])
  expect tab.texts(css(".toast span")) == ["Galloping horse: you have a clean drawing."]
  tab.click("Notebook (1)")
  expect tab.texts(css(".notebook hgroup p")) == ["1 drawn, and 9 still in the rock."]
  expect tab.attribute(css(".plates path"), "d") == path_of(horse.lines)

  tab.click("Save the drawings")
  [file] = tab.downloads() else panic("there should be just one")
  expect file.name == "cave-1.svg" and file.text().split_text("<path").list().size == 2
  expect file.text().contains(path_of(horse.lines)) and file.text().contains(">Galloping horse<")
}

test "a full notebook has every animal, and says which lies over which only where she has read it" {
  set_time_limit(120s)
  player = arrive(journal_with(all_ten, crossings: [2]))
  player.tab.click("Notebook (10)")
  expect player.tab.has_text(css(".notebook"), "All 10 are untangled")
  titles: List<Text> = Cave(1).animals.map(animal => "{animal.kind.title}")
  expect player.tab.texts(css(".plates h3")).sorted() == titles.sorted()
  expect player.tab.texts(css("figcaption:has(small)"))
    == ["Watchful hind Cut over the grazing mare"]
}

test "each drawing's caption names the animal that its own ring shows under it" {
  set_time_limit(120s)
  tab = arrive(journal_with(fourth_panel, crossings: fourth_panel, cave: 10)).tab
  tab.click("Notebook (4)")
  expect tab.texts(css("figcaption")) == [
    "Red deer stag Cut over the steppe bison",
    "Grazing mare Cut over the red deer stag",
    "Galloping horse Cut over the red deer stag",
    "Steppe bison",
  ]
}

// Panel 2 has a hind and a mare too, and only the ring of panel 4's hind has been read.
test "a caption goes by its own panel's read rings, even if a journal has that panel unfinished" {
  set_time_limit(120s)
  tab = arrive(journal_with([1, 2, 8], crossings: [8])).tab
  tab.click("Notebook (3)")
  expect tab.texts(css("figcaption"))
    == ["Grazing mare", "Watchful hind", "Watchful hind Cut over the walking horse"]
}

test "leaving asks first, and leads to a different wall that's still there after a reload" {
  set_time_limit(180s)
  player = arrive(journal_with([0]))
  tab = player.tab
  tab.click("Notebook (1)")
  tab.click("Leave for a new cave")
  tab.click("Stay")
  expect tab.count(css(".plates figure")) == 1
  tab.click("Leave for a new cave")
  tab.click("Leave")
  wait(1s)
  expect player.captions(1) == ["Not found"]
  player.hold_torch_at(point(700, 680))
  expect player.contrast_of_back(Cave(2), 0) < -15

  tab.reload()
  wait(1s)
  tab.click("Notebook (0)")
  expect tab.is_visible("The animals of cave 2")
}

test "leaving asks first even for one traced spot, and Escape is no answer" {
  set_time_limit(120s)
  player = arrive(one_point)
  player.tab.click("Notebook (0)")
  player.tab.click("Leave for a new cave")
  expect player.tab.is_visible("Leave this cave?")
  player.tab.press("escape")
  wait(1s)
  expect player.tab.is_visible("The animals of cave 1") and player.captions(1) == ["1%"]
}

test "leaving asks first even while the cave is still being made" {
  set_time_limit(120s)
  tab = open_blank_tab()
  tab.store(:local, key_of(1), journal_with([0]))
  tab.visit("/")
  tab.set_frame_rate(2)
  tab.click("Notebook (0)")
  tab.click("Leave for a new cave")
  expect tab.is_visible("Leave this cave?")
  tab.click("Stay")
  wait(1s)
  expect tab.is_visible("The animals of cave 1") and tab.count(css(".plates figure")) == 1
}

test "leaving asks first about another tab's tracing, even if this one hasn't heard of it" {
  set_time_limit(120s)
  tab = arrive().tab
  tab.store(:local, key_of(1), journal_with([0]), is_heard: false)
  tab.click("Notebook (0)")
  tab.click("Leave for a new cave")
  expect tab.is_visible("Leave this cave?")
  tab.click("Stay")
  expect tab.is_visible("The animals of cave 1") and tab.count(css(".plates figure")) == 1
}

test "leaving asks first and goes on, even when nothing can be saved" {
  set_time_limit(120s)
  player = arrive()
  player.tab.set_storage_full(true)
  _ = player.trace_some()
  player.tab.click("Notebook (0)")
  player.tab.click("Leave for a new cave")
  player.tab.click("Leave")
  wait(1s)
  player.tab.click("Notebook (0)")
  expect player.tab.is_visible("The animals of cave 2") and player.captions(1) == ["Not found"]
}

// A journal with this many animals finished. With none, it still has a point to lose.
fn journal_of_size(animals: Int) -> Text {
  if animals == 0 { one_point } else { journal_with(List.filled_by(animals, i => i)) }
}

// Presses "Leave for a new cave" near its right end, and a second later presses the same place.
fn press_twice(tab: BrowserTab) {
  button = tab.bounding_box("Leave for a new cave")
  tab.point_at("Leave for a new cave", button.width - 12.0, button.height / 2.0)
  for _ in 0..2 {
    tab.pointer_down()
    tab.pointer_up()
    wait(1s)
  }
}

test "on a phone, a second press in the same place doesn't leave, and a press on Leave does" {
  set_time_limit(240s)
  player = arrive(journal_of_size(each(0, 1, 10)))
  tab = player.tab
  captions = player.captions(1)
  tab.click(css("#notebook"))
  for (width, height) in [(390, 844), (360, 640), (414, 896)] {
    tab.resize(width, height)
    press_twice(tab)
    expect tab.stored(:local, key_of(1))?.starts_with(`{"cave":1,`) == true
    tab.click("Stay")
    expect tab.is_visible("The animals of cave 1") and player.captions(1) == captions
  }

  tab.click("Leave for a new cave")
  tab.click("Leave")
  wait(1s)
  tab.click("Notebook (0)")
  expect tab.is_visible("The animals of cave 2")
}

// The notebook may grow under the question, as the cave is made or another tab's work comes in. So
// Leave has to keep clear of where the button was in an emptier notebook too.
test "Leave never overlaps the button that asks, whatever the window and the notebook" {
  set_time_limit(300s)
  tab = arrive(has_touch_screen: each(false, true)).tab
  tab.click(css("#notebook"))
  var seen = Map<(Int, Int), List<BoundingBox>>()
  for animals in [0, 1, 3, 10] {
    tab.store(:local, key_of(1), journal_of_size(animals))
    wait(1s)
    expect tab.count(css(".plates figure")) == animals
    tab.click("Leave for a new cave")
    wait(1s)
    for width in [320, 360, 414, 568, 800, 1280] {
      for height in [120, 200, 256, 320, 390, 511, 512, 640, 1024] {
        tab.resize(width, height)
        edit buttons = seen.get_or_insert((width, height), [])
        buttons.push(tab.bounding_box("Leave for a new cave"))
        leave = tab.bounding_box("Leave")
        expect (width, height, buttons.any(it => it.overlaps(leave))) == (width, height, false)
        expect leave.y >= 0.0 and leave.y + leave.height <= F64(height)
      }
    }

    tab.click("Stay")
  }
}

test "a second press of Enter or Space doesn't leave either" {
  set_time_limit(120s)
  (tab, key) = (arrive(one_point).tab, each("enter", "space"))
  tab.click("Notebook (0)")
  tab.press_in("Leave for a new cave", key)
  wait(1s)
  expect tab.is_visible("Leave this cave?")
  tab.press(key)
  wait(1s)
  expect tab.is_visible("The animals of cave 1")
}
