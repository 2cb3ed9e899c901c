import test_tabs { css, wait }
import ./playing { Player, all_ten, arrive, journal_with }
import ./rules/cave { panels }
import ./rules/geometry { point }

with test_tabs

// Whether the sheets mark this panel as hers, and at most 5% of its middle is black. That's 500 by
// 420 cells, of which this looks at 100.
fn Player.is_at_lit_panel(edit self, panel: Int) -> Bool {
  wait(4s)
  @place = panels[panel - 1].middle.x
  corner = panels[panel - 1].middle - point(225, 189)
  (first, last) = (@on_screen(corner), @on_screen(corner + point(450, 378)))
  samples = List.filled_by(100, i => first + (last - first) * point(F64(i % 10), F64(i / 10)) / 9.0)
  @tab.attribute(css("#panel-{panel}"), "aria-current") == "location"
    and samples.count(at => @tab.color_at(css("#rock"), at.x, at.y).r < 8) <= 5
}

fn each_wide_window() -> (Int, Int) { each((568, 320), (844, 390), (1366, 650), (1920, 950)) }

test "in a wide window, the arrows bring the flame to each panel, there and back" {
  set_time_limit(300s)
  var player = arrive().in_window(each_wide_window()).begin()
  expect player.is_at_lit_panel(1)
  for (arrow, stops) in [("Walk on", [2, 3, 4]), ("Walk back", [3, 2, 1])] {
    for panel in stops {
      player.tab.click(arrow)
      expect player.is_at_lit_panel(panel)
    }

    expect player.tab.is_disabled(arrow)
  }
}

test "in a wide window, the last panel is lit when she goes by its sheets, and all through Layers" {
  set_time_limit(300s)
  var player = arrive(journal_with(all_ten)).in_window(each_wide_window()).begin()
  for button in [css("#panel-4"), "Layers", "Close"] {
    player.tab.click(button)
    expect player.is_at_lit_panel(4)
  }
}

test "a flame that she has sent far across a wide window comes to the panel that she walks to" {
  set_time_limit(120s)
  var player = arrive(journal_with(all_ten)).in_window((844, 390)).begin()
  for (button, panel, far_off) in [
    ("Walk on", 2, 1900.0), (css("#panel-4"), 4, 700.0), ("Layers", 4, 2400.0),
  ] {
    player.hold_torch_at(point(far_off, 600))
    expect player.is_flame_at(point(far_off, 600))
    player.tab.click(button)
    expect player.is_at_lit_panel(panel)
  }
}
