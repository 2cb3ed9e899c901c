import json
import test_tabs { css }
import ./playing { arrive }
import ./rules/cave { Cave }
import ./rules/journal { Journal }

with test_tabs

// The page makes its cave in JavaScript, and this test makes its own as native code.
test "each sheet shows the very spots that were saved, so the page's cave is the tests' cave" {
  set_time_limit(120s)
  cave = Cave(2)
  var journal = Journal { cave: 2 }
  for i in 0..cave.spots.size {
    if i % 10 < 3 { journal.tracing.spots.add(i) }
  }

  player = arrive(json.encode(journal))
  for panel in 0..panels.size {
    sheets = journal.tracing.sheets(cave).filter(sheet => sheet.panel == panel)
    expect player.captions(panel + 1) == sheets.map(sheet => "{sheet.percent}%")
    for i, sheet in sheets {
      path = css("#panel-{panel + 1} > :nth-child({i + 2}) path")
      expect player.tab.attribute(path, "d") == path_of(sheet.lines)
    }
  }
}
