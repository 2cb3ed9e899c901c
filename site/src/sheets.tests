import json
import test_tabs { css }
import ./playing { arrive, fourth_panel, journal_with, saved_file, words_in }
import ./rules/cave { Cave }
import ./rules/journal { Journal }

with test_tabs

// The page makes its cave in JavaScript, and this test makes its own as native code.
test "each sheet shows the very spots that were saved, so the page's cave is the tests' cave" {
  set_time_limit(120s)
  cave = Cave(2)
  var journal = Journal { cave: 2 }
  for i in 0..cave.spots.size {
    if i % 10 < 3 { journal.tracing.spots.add(i) }
  }

  player = arrive(json.encode(journal))
  for panel in 0..panels.size {
    sheets = journal.tracing.sheets(cave).filter(sheet => sheet.panel == panel)
    expect player.captions(panel + 1) == sheets.map(sheet => "{sheet.percent}%")
    for i, sheet in sheets {
      path = css("#panel-{panel + 1} > :nth-child({i + 2}) path")
      expect player.tab.attribute(path, "d") == path_of(sheet.lines)
    }
  }
}

test "a saved animal is on its own panel's sheet" {
  set_time_limit(120s)
  player = arrive(journal_with([5]))
  expect player.captions(3) == ["Steppe bison", "Not found", "Not found"]
}

test "animals that are equally far along go alphabetically, on the sheets and in the drawings" {
  set_time_limit(120s)
  (cave, order) = each(
    (10, "Red deer stag, Grazing mare, Galloping horse, Steppe bison"),
    (30, "Red deer stag, Galloping horse, Grazing mare, Steppe bison"),
  )

  tab = arrive(journal_with(fourth_panel, cave: cave)).tab
  tab.click(css("#notebook"))
  expect tab.texts(css("#panel-4 small")).join(", ") == order
  expect tab.texts(css(".plates h3")).join(", ") == order
  expect words_in(saved_file(tab))[..4].join(", ") == order
}
