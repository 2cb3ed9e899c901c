import json
import test_tabs { BrowserTab, css, open_blank_tab, wait }
import ./playing { Player, arrive, arrive_at, is_within }
import ./rules/cave { Cave }
import ./rules/geometry { point }
import ./rules/journal { CaveNumber, Journal, key_of }
import ./rules/tracing { Tracing }

with test_tabs

// The open notebook's heading, and then the list's heading and links.
fn headings_and_links(tab: BrowserTab) -> Text {
  tab.texts(css(".notebook :is(h2, nav h3, a)")).join(", ")
}

fn notebook_of(tab: BrowserTab) -> Text {
  tab.click(css("#notebook"))
  headings_and_links(tab)
}

fn follow(tab: BrowserTab, link: Str) {
  tab.click(link)
  tab.set_frame_rate(2)
  wait(1s)
}

fn trace_in(tab: BrowserTab, cave: CaveNumber) -> List<Text> {
  player = arrive_at("/?cave={cave}", tab)
  player.hold_torch_at(point(700, 60))
  player.trace(Cave(cave).animals[0].lines[0][35..55])
  expect player.captions(1)[0].ends_with("%")
  player.captions(1)
}

fn begun(cave: CaveNumber) -> Text {
  json.encode(Journal { cave, tracing: Tracing { spots: Set.of([7]) } })
}

test "the notebook leads back to each cave that she has traced in, until she leaves it" {
  set_time_limit(300s)
  tab = open_blank_tab()
  (in_12, in_3) = (trace_in(tab, 12), trace_in(tab, 3))
  for address in ["/?cave=7", "/?cave=19", "/"] { _ = arrive_at(address, tab) }
  expect notebook_of(tab) == "The animals of cave 19, Your other caves, Cave 3, Cave 12"

  follow(tab, "Cave 3")
  expect Player { tab }.captions(1) == in_3 and tab.address() == "/?cave=3"
  expect notebook_of(tab) == "The animals of cave 3, Your other caves, Cave 12"

  tab.click("Leave for a new cave")
  tab.click("Leave")
  wait(1s)
  expect notebook_of(tab) == "The animals of cave 4, Your other caves, Cave 12"
  follow(tab, "Cave 12")
  expect Player { tab }.captions(1) == in_12 and notebook_of(tab) == "The animals of cave 12"
}

test "on a small phone, each of 40 links can be reached, and Leave keeps clear of its button" {
  set_time_limit(240s)
  tab = arrive(begun(1), has_touch_screen: each(true, false)).tab
  caves = List.filled_by(40, i => CaveNumber(2 + i * i * i * 16))
  for cave in caves {
    tab.store(:local, key_of(cave), begun(cave), is_heard: false)
  }

  for (width, height) in [(568, 320), (320, 568)] {
    tab.resize(width, height)
    tab.click(css("#notebook"))
    wait(1s)
    expect not tab.overflows_horizontally(css("html, .notebook, .notebook nav"))

    // The footer stays put as the notebook scrolls, and mustn't hide the link that has the focus.
    tab.focus("Copy a link to this cave")
    for cave in caves {
      tab.press("tab")
      link = tab.bounding_box("Cave {cave}")
      expect tab.is_focused("Cave {cave}") and is_within(link, tab.bounding_box(css(".notebook")))
      expect not link.overlaps(tab.bounding_box(css(".notebook footer")))
    }

    tab.click("Leave for a new cave")
    wait(1s)
    expect not tab.bounding_box("Leave").overlaps(tab.bounding_box("Leave for a new cave"))
    tab.click("Stay")
    tab.click("Back to the wall")
  }
}
