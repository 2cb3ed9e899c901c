import test_tabs { css, open_blank_tab, wait }
import ./playing { Player, arrive, arrive_at, journal_with }
import ./rules/cave { Cave }
import ./rules/geometry { point }
import ./rules/journal { key_of, last_visited_key }

with test_tabs

test "two tabs can draw at once, and both strokes are there after a reload" {
  set_time_limit(180s)
  back = Cave(1).animals[0].lines[0]
  (first, second) = (arrive(), arrive())
  first.hold_torch_at(point(700, 60))
  second.hold_torch_at(point(700, 60))

  first.point_at(back[35])
  first.tab.pointer_down()
  first.point_at(back[43])
  second.trace(back[55..65])
  first.tab.pointer_up()

  second.tab.reload()
  wait(1s)
  for player in [first, second] {
    expect player.is_marked_at(back[39]) and player.is_marked_at(back[60])
    expect not player.is_marked_at(back[49])
  }
}

test "a journal that's damaged, or names spots that aren't there, gives a fresh start" {
  set_time_limit(120s)
  player = arrive(each(`{"cave":0}`, `{"cave":1,"tracing":{"spots":[-1,999999]},"read":[77]}`))
  expect player.captions(1) == ["Not found"] and player.red_of_rock(point(700, 360)) > 100
}

test "a tab that's slow to agree to leave doesn't leave the cave that another has just entered" {
  set_time_limit(180s)
  (slow, quick) = (arrive(journal_with([0])), arrive())
  for player in [slow, quick] {
    player.tab.click("Notebook (1)")
    player.tab.click("Leave for a new cave")
  }

  quick.tab.click("Leave")
  wait(1s)
  quick.hold_torch_at(point(700, 680))
  quick.trace(Cave(2).animals[0].lines[0])
  traced = quick.captions(1)
  expect traced[0].ends_with("%")

  slow.tab.click("Leave")
  wait(1s)
  for player in [slow, quick] {
    expect player.captions(1) == traced
    player.tab.click("Notebook (0)")
    expect player.tab.is_visible("The animals of cave 2")
  }
}

test "agreeing to leave doesn't wipe what she has done since in another tab, on a later stay" {
  set_time_limit(120s)
  player = arrive(journal_with([0]))
  player.tab.click("Notebook (1)")
  player.tab.click("Leave for a new cave")
  later = `{"cave":1,"tracing":{"spots":[7]},"times_left":1}`
  player.tab.store(:local, key_of(1), later, is_heard: each(false, true))
  player.tab.click("Leave")
  wait(1s)
  expect player.cave() == 1 and player.captions(1) == ["1%"]
}

test "a tab that hasn't heard that the others have moved on can't bring them back" {
  set_time_limit(120s)
  player = arrive()
  player.leave_in_another_tab(3, is_heard: false)
  player.tab.store(
    :local,
    key_of(3),
    `{"cave":3,"tracing":{"spots":[7]},"read":[]}`,
    is_heard: false,
  )
  player.tab.click("Notebook (0)")
  player.tab.click("Leave for a new cave")
  wait(1s)
  expect player.captions(1) == ["1%"]
  player.tab.click("Notebook (0)")
  expect player.tab.is_visible("The animals of cave 3")
}

test "a stroke ends when another tab leaves its cave, and puts nothing in the next" {
  set_time_limit(120s)
  player = arrive()
  player.hold_torch_at(point(700, 680))
  back = Cave(1).animals[0].lines[0]
  player.point_at(back[35])
  player.tab.pointer_down()
  player.point_at(back[50])
  expect player.captions(1)[0].ends_with("%")

  player.leave_in_another_tab(2)
  player.point_at(back[60])
  wait(1s)
  for at in Cave(2).animals[0].lines[0][40..45] { player.point_at(at) }
  player.tab.pointer_up()
  expect player.captions(1) == ["Not found"]
}

test "a stroke is kept even if the page goes before the crayon is lifted" {
  set_time_limit(120s)
  player = arrive()
  back = Cave(1).animals[0].lines[0]
  player.hold_torch_at(point(700, 60))
  player.point_at(back[35])
  player.tab.pointer_down()
  player.point_at(back[55])
  traced = player.captions(1)
  expect traced[0].ends_with("%")
  player.tab.reload()
  wait(1s)
  expect player.captions(1) == traced
}

// Opens the page in a browser that has what was saved before each cave had its own journal.
fn arrive_with_sole_journal(text: Str) -> Player {
  tab = open_blank_tab()
  tab.store(:local, "journal", text)
  arrive_at("/", tab)
}

test "the one journal that an earlier version saved still opens, and stays wiped once she leaves" {
  set_time_limit(120s)
  player = arrive_with_sole_journal(`{"cave":2,"tracing":{"spots":[7]},"read":[]}`)
  tab = player.tab
  expect player.captions(1) == ["1%"]
  tab.click("Notebook (0)")
  expect tab.is_visible("The animals of cave 2")
  tab.click("Leave for a new cave")
  tab.click("Leave")
  tab.reload()
  wait(1s)
  tab.click("Notebook (0)")
  expect tab.is_visible("The animals of cave 3")

  tab.store(:local, last_visited_key, "2", is_heard: false)
  tab.reload()
  wait(1s)
  tab.click("Notebook (0)")
  expect tab.is_visible("The animals of cave 2") and player.captions(1) == ["Not found"]
}

test "an earlier version's journal is joined with its cave's own, and is left as it was" {
  set_time_limit(120s)
  (tab, sole) = (open_blank_tab(), journal_with([0], cave: 7))
  mare = Cave(7).animals.find_where(it => it.panel == 1 and it.kind == :grazing_horse)
    else panic("panel 2 has one")
  tab.store(:local, "journal", sole)
  tab.store(:local, "journal/7", journal_with([mare], cave: 7))
  player = arrive_at("/", tab)
  expect player.captions(1) == ["Galloping horse"] and player.captions(2).has("Grazing mare")
  tab.click("Notebook (2)")
  expect tab.is_visible("The animals of cave 7") and tab.stored(:local, "journal") == sole
}

test "an earlier version's journal that's damaged gives a fresh start" {
  set_time_limit(120s)
  player = arrive_with_sole_journal(`{"cave":0}`)
  expect player.captions(1) == ["Not found"] and player.red_of_rock(point(700, 360)) > 100
}

test "a journal that can't be read is put aside, and isn't just saved over" {
  set_time_limit(120s)
  player = arrive(`{"cave":0}`)
  _ = player.trace_some()
  expect player.tab.stored(:local, "journal/1")?.starts_with(`{"cave":1,`) == true
  expect player.tab.stored(:local, "journal/1.unread") == `{"cave":0}`
}

test "she's told once if her work can't be saved, and it's saved when there's room again" {
  set_time_limit(120s)
  (player, back) = (arrive(), Cave(1).animals[0].lines[0])
  player.tab.set_storage_full(true)
  _ = player.trace_some()
  expect player.tab.texts(css(".toast span")) == ["Your changes couldn't be saved on this device."]

  player.tab.set_storage_full(false)
  player.trace(back[55..65])
  traced = player.captions(1)
  player.tab.reload()
  wait(1s)
  expect player.captions(1) == traced and player.is_marked_at(back[39])
}

test "a stroke isn't saved over another tab's work that this one hasn't heard of" {
  set_time_limit(120s)
  (player, back) = (arrive(), Cave(1).animals[0].lines[0])
  player.hold_torch_at(point(700, 60))
  player.trace(back[35..45])
  player.tab.store(:local, key_of(1), journal_with([5]), is_heard: false)
  player.trace(back[55..65])
  player.tab.reload()
  wait(1s)
  expect player.captions(3) == ["Steppe bison", "Not found", "Not found"]
  expect player.is_marked_at(back[39]) and player.is_marked_at(back[60])
}
