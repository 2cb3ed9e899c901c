import test_tabs { css, wait }
import ./playing { arrive, journal_with }
import ./rules/cave { Cave }

with test_tabs

test "the tracing can be hidden, and comes back when she draws" {
  set_time_limit(120s)
  player = arrive(journal_with([0]))
  back = Cave(1).animals[0].lines[0]
  player.tab.click("Tracing")
  wait(1s)
  expect not player.is_marked_at(back[20])
  player.trace(back[..10])
  wait(1s)
  expect player.is_marked_at(back[20]) and player.tab.is_checked("Tracing")
}

test "the page fits a phone, either way up" {
  set_time_limit(120s)
  tab = arrive(journal_with([0, 1, 2])).tab
  for (width, height) in [(360, 740), (740, 360)] {
    tab.resize(width, height)
    wait(1s)
    expect not tab.overflows_horizontally(css("html"))
    (wall, sheets) = (tab.bounding_box(css(".wall")), tab.bounding_box(css(".panels")))
    expect 0.79 < wall.width / wall.height <= 3.0 and sheets.y + sheets.height <= F64(height)
  }
}

test "the notebook's button is in a small window that's wider than it's tall" {
  set_time_limit(120s)
  tab = arrive().tab
  tab.resize(600, 540)
  wait(1s)
  button = tab.bounding_box(css("#notebook"))
  expect button.x + button.width <= 600.0
}
