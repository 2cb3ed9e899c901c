import test_tabs { open_blank_tab, wait }
import ./playing { arrive, arrive_at, journal_with, saved_file }
import ./rules/cave { Cave }
import ./rules/geometry { point }

test "the page survives being used at random" with test_tabs {
  set_time_limit(300s)
  arrive(journal_with([0, 1, 2])).tab.run_random_steps(40)
}

test "README.md's first animal can be traced as it says" with test_tabs {
  set_time_limit(240s)
  player = arrive_at("/?cave=1", open_blank_tab()).begin()
  lines = Cave(1).animals[0].lines
  wait(4s)
  player.trace(lines[0])
  expect player.captions(1)[0].ends_with("%")

  for line in lines[1..] { player.trace(line) }
  player.hold_torch_at(point(1000, 100))
  for line in lines { player.trace(line) }
  expect player.captions(1) == ["Galloping horse"]
  player.tab.click("Notebook (1)")
  expect saved_file(player.tab).contains("Galloping horse")
  expect player.tab.downloads()[0].name == "cave-1.svg"
}
