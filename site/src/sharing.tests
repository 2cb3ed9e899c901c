import test_tabs { BrowserTab, css, open_blank_tab, wait }
import ./drawing/outline { path_of }
import ./playing { all_ten, arrive, arrive_at, is_within, journal_with }
import ./rules/cave { Cave }

with test_tabs

const copy_link = "Copy a link to this cave"
const origin = "https://page.test"

type RefusingCopier {}

RefusingCopier is Copier {
  fn put(self, _text: Str) -> Copier.put { :refused }
}

fn copied_from(tab: BrowserTab) -> Text {
  tab.click(css("#notebook"))
  expect not tab.is_visible("Link copied.")
  tab.click(copy_link)
  expect tab.texts(css(".sharing p")) == ["Link copied."]
  tab.copied() else panic("nothing was copied")
}

test "a blank notebook's link is copied by mouse, keyboard or touch" {
  set_time_limit(180s)
  way = each("mouse", "enter", "space", "touch")
  tab = arrive(has_touch_screen: way == "touch").tab
  tab.click("Notebook (0)")
  match way {
    "mouse" => tab.click(copy_link)
    "touch" => tab.tap(copy_link)
    else => {
      tab.press("tab")
      expect tab.is_focused(copy_link)
      tab.press(way)
    }
  }

  expect tab.copied() == "{origin}/?cave=1" and tab.is_visible("Link copied.")
}

// Presses the button on a phone, either way up. Its answer mustn't be hidden or need scrolling to.
fn expect_answer_in_view(tab: BrowserTab) {
  for (width, height) in [(568, 320), (320, 568)] {
    tab.resize(width, height)
    tab.click(css("#notebook"))
    wait(1s)
    expect not tab.bounding_box(copy_link).overlaps(tab.bounding_box(css(".notebook footer")))
    tab.tap(copy_link)
    wait(1s)
    answer = tab.bounding_box(css(".sharing p"))
    expect is_within(answer, tab.bounding_box(css(".notebook")))
    expect not answer.overlaps(tab.bounding_box(css(".notebook footer")))
    expect not tab.overflows_horizontally(css("html, .notebook, .sharing"))
    tab.tap("Back to the wall")
  }
}

test "on a phone, she can see that the link was copied" {
  set_time_limit(180s)
  expect_answer_in_view(arrive(each(none, journal_with(all_ten)), has_touch_screen: true).tab)
}

test "if the browser won't copy, the link is shown, and fits a phone"
    with Copier = RefusingCopier {} {
  set_time_limit(180s)
  tab = arrive(each(none, journal_with(all_ten)), has_touch_screen: true).tab
  expect_answer_in_view(tab)
  tab.click(css("#notebook"))
  tab.tap(copy_link)
  expect tab.texts(css(".address")) == ["{origin}/?cave=1"]
  expect not tab.is_visible("Link copied.") and tab.copied() is none
}

test "a long link is wrapped to fit a phone" with Copier = RefusingCopier {} {
  set_time_limit(120s)
  tab = arrive_at("/{"horses_by_torchlight_".repeat(4)}?cave=1000000", open_blank_tab()).tab
  expect_answer_in_view(tab)
}

test "a link's whole query is its cave, plainly written" {
  set_time_limit(180s)
  (address, link) = each(
    ("/?from=mail&cave=007#top", "/?cave=7"),
    ("/?cave=horse", "/?cave=1"),
    ("/?cave=1000000", "/?cave=1000000"),
  )

  expect copied_from(arrive_at(address, open_blank_tab()).tab) == origin + link
}

test "once she has left a cave, the link is to the new one" {
  set_time_limit(120s)
  tab = arrive_at("/?cave=19", open_blank_tab()).tab
  expect copied_from(tab) == "{origin}/?cave=19"
  tab.click("Leave for a new cave")
  wait(1s)
  expect copied_from(tab) == "{origin}/?cave=20"
}

test "a friend who opens the link finds the same horse in the same place, and nothing traced" {
  set_time_limit(300s)
  horse = Cave(19).animals[0]
  sender = arrive_at("/?cave=19", open_blank_tab())
  sender.trace_all([horse])
  sender.tab.reload()
  wait(1s)
  expect sender.captions(1) == ["Walking horse"]
  link = copied_from(sender.tab)
  expect link == "{origin}/?cave=19"

  friend = arrive_at(link[origin.size..], open_blank_tab(browser: "friend's"))
  expect friend.tab.texts(css(".thumbnail small")) == List<Text>.filled(10, "Not found")
  friend.trace_all([horse])
  friend.tab.click("Notebook (1)")
  for player in [sender, friend] {
    expect player.tab.attribute(css(".plates path"), "d") == path_of(horse.lines)
  }
}
