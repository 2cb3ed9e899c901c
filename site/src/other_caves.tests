import json
import random
import test_tabs { BrowserTab, css, open_blank_tab, wait }
import ./playing { Player, arrive, arrive_at, is_within, journal_with, saved_file }
import ./rules/journal { CaveNumber, Journal, key_of }
import ./rules/tracing { Tracing }

with test_tabs

// The open notebook's heading, and then the list's heading and links.
fn headings_and_links(tab: BrowserTab) -> Text {
  tab.texts(css(".notebook :is(h2, nav h3, a)")).join(", ")
}

fn notebook_of(tab: BrowserTab) -> Text {
  tab.click(css("#notebook"))
  headings_and_links(tab)
}

fn follow(tab: BrowserTab, link: Str) {
  tab.click(link)
  tab.set_frame_rate(2)
  wait(1s)
}

fn begun(cave: CaveNumber) -> Text {
  json.encode(Journal { cave, tracing: Tracing { spots: Set.of([7]) } })
}

test "the notebook leads back to each cave that she has traced in, until she leaves it" {
  set_time_limit(300s)
  tab = open_blank_tab()
  in_12 = arrive_at("/?cave=12", tab).trace_some(cave: 12)
  in_3 = arrive_at("/?cave=3", tab).trace_some(cave: 3)
  for address in ["/?cave=7", "/?cave=19", "/"] { _ = arrive_at(address, tab) }
  expect notebook_of(tab) == "The animals of cave 19, Your other caves, Cave 3, Cave 12"

  follow(tab, "Cave 3")
  expect Player { tab }.captions(1) == in_3 and tab.address() == "/?cave=3"
  expect notebook_of(tab) == "The animals of cave 3, Your other caves, Cave 12"

  tab.click("Leave for a new cave")
  tab.click("Leave")
  wait(1s)
  expect notebook_of(tab) == "The animals of cave 4, Your other caves, Cave 12"
  follow(tab, "Cave 12")
  expect Player { tab }.captions(1) == in_12 and notebook_of(tab) == "The animals of cave 12"
}

test "on a small phone, each of 40 links can be reached, and Leave keeps clear of its button" {
  set_time_limit(240s)
  tab = arrive(begun(1), has_touch_screen: each(true, false)).tab
  caves = List.filled_by(40, i => CaveNumber(2 + i * i * i * 16))
  for cave in caves {
    tab.store(:local, key_of(cave), begun(cave), is_heard: false)
  }

  for (width, height) in [(568, 320), (320, 568)] {
    tab.resize(width, height)
    tab.click(css("#notebook"))
    wait(1s)
    expect not tab.overflows_horizontally(css("html, .notebook, .notebook nav"))

    // The footer stays put as the notebook scrolls, and mustn't hide the link that has the focus.
    tab.focus("Copy a link to this cave")
    for cave in caves {
      tab.press("tab")
      link = tab.bounding_box("Cave {cave}")
      expect tab.is_focused("Cave {cave}") and is_within(link, tab.bounding_box(css(".notebook")))
      expect not link.overlaps(tab.bounding_box(css(".notebook footer")))
    }

    tab.click("Leave for a new cave")
    wait(1s)
    expect not tab.bounding_box("Leave").overlaps(tab.bounding_box("Leave for a new cave"))
    tab.click("Stay")
    tab.click("Back to the wall")
  }
}

type Saved = nothing | blank | traced | wiped | traced_again | damaged

fn text_of(saved: Saved, cave: CaveNumber) -> Text? {
  match saved {
    :nothing => none
    :blank => "\{\"cave\":{cave}}"
    :traced => "\{\"cave\":{cave},\"tracing\":\{\"spots\":[7]},\"read\":[]}"
    :wiped => "\{\"cave\":{cave},\"times_left\":1}"
    :traced_again => "\{\"cave\":{cave},\"tracing\":\{\"spots\":[7]},\"times_left\":1}"
    :damaged => "horse"
  }
}

// Another tab writes at random, here to a cave's own journal and there to the one that earlier
// versions kept. She hears of it with the notebook open, or else opens that afterward.
test "whatever has been saved, no tracing is left without a link, and no link leads to none" {
  set_time_limit(240s)
  (tab, caves) = (arrive_at("/?cave=19", open_blank_tab()).tab, [2, 10, 19, 100, 1_000_000])
  var rng = random.new(1), own = List.filled(caves.size, Saved.nothing), sole = 0
  tab.click(css("#notebook"))
  for _ in 0..80 {
    (i, is_heard) = (rng.below(caves.size), rng.below(2) == 0)
    if not is_heard { tab.click("Back to the wall") }
    if rng.below(4) == 0 {
      sole = caves[i]
      tab.store(:local, "journal", text_of(:traced, sole), is_heard: is_heard)
    } else {
      // Wiping the cave that she's in would take her out of it.
      own[i] = if caves[i] == 19 { :traced } else { Saved.all[rng.below(Saved.all.size)] }
      tab.store(:local, "journal/{caves[i]}", text_of(own[i], caves[i]), is_heard: is_heard)
    }

    if is_heard { wait(1s) } else { tab.click(css("#notebook")) }
    var links = List<Text>()
    for j, cave in caves {
      has_tracing = own[j] is :traced | :traced_again or (cave == sole and own[j] != :wiped)
      if has_tracing and cave != 19 { links.push("Cave {cave}") }
    }

    expect tab.texts(css(".notebook a")) == links
    expect tab.is_visible("Your other caves") == not links.is_empty()
  }

  // Looking for them has put nothing aside.
  expect not tab.stored_keys(:local).any(key => key.ends_with(".unread"))
}

test "while she has work that couldn't be saved, a link leaves its tab open" {
  set_time_limit(120s)
  player = arrive()
  player.tab.store(:local, key_of(3), begun(3))
  player.tab.set_storage_full(true)
  _ = player.trace_some()
  expect notebook_of(player.tab) == "The animals of cave 1, Your other caves, Cave 3"
  expect player.tab.attribute("Cave 3", "target") == "_blank"
}

test "the list follows her when another tab leaves the cave, and the saved file has none" {
  set_time_limit(120s)
  player = arrive(journal_with([0]))
  tab = player.tab
  for cave in [2, 3] { tab.store(:local, key_of(cave), begun(cave)) }
  expect notebook_of(tab) == "The animals of cave 1, Your other caves, Cave 2, Cave 3"
  file = saved_file(tab)
  expect file.contains("Galloping horse") and not file.lower_ascii().contains("cave")

  player.leave_in_another_tab(2)
  wait(1s)
  expect headings_and_links(tab) == "The animals of cave 2, Your other caves, Cave 3"
}
