import test_tabs { wait }
import ./playing { arrive, journal_with }
import ./rules/geometry { point }

with test_tabs

test "two tabs can draw at once, and both strokes are there after a reload" {
  set_time_limit(180s)
  back = Cave(1).animals[0].lines[0]
  (first, second) = (arrive(), arrive())
  first.hold_torch_at(point(700, 60))
  second.hold_torch_at(point(700, 60))

  first.point_at(back[35])
  first.tab.pointer_down()
  first.point_at(back[43])
  second.trace(back[55..65])
  first.tab.pointer_up()

  second.tab.reload()
  wait(1s)
  for player in [first, second] {
    expect player.is_marked_at(back[39]) and player.is_marked_at(back[60])
    expect not player.is_marked_at(back[49])
  }
}

test "a saved animal is on its own panel's sheet" {
  set_time_limit(120s)
  player = arrive(journal_with([5]))
  expect player.captions(3) == ["Steppe bison", "Not found", "Not found"]
}

test "a journal that's damaged, or names spots that aren't there, gives a fresh start" {
  set_time_limit(120s)
  player = arrive(each(`{"cave":0}`, `{"cave":1,"tracing":{"spots":[-1,999999]},"read":[77]}`))
  expect player.captions(1) == ["Not found"] and player.red_of_rock(point(700, 360)) > 100
}
