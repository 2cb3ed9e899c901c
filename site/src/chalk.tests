import test_tabs { wait }
import ./playing { arrive, journal_with, journal_with_bare_back }
import ./rules/cave { Cave }
import ./rules/geometry { point }

with test_tabs

test "the tracing can be hidden, and comes back when she draws" {
  set_time_limit(120s)
  player = arrive(journal_with([0]))
  back = Cave(1).animals[0].lines[0]
  player.tab.click("Tracing")
  wait(1s)
  expect not player.is_marked_at(back[20])
  player.trace(back[..10])
  wait(1s)
  expect player.is_marked_at(back[20]) and player.tab.is_checked("Tracing")
}

test "the stroke that finishes an animal makes all of it flare, and then that fades" {
  set_time_limit(120s)
  (player, back) = (arrive(journal_with_bare_back(spots_short: 5)), Cave(1).animals[0].lines[0])
  beside = back[60] - point(0, 7)
  player.hold_torch_at(point(700, 60))
  player.trace(back[35..50])
  wait(600ms)
  expect player.overlay_at(beside).a > 0
  wait(3s)
  expect player.overlay_at(beside).a == 0
  expect player.is_marked_at(back[60]) and player.captions(1) == ["Galloping horse"]
}
