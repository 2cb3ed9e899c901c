import test_tabs { css, wait }
import ./playing { all_ten, arrive, is_within, journal_with }

with test_tabs

test "the page fits a phone, either way up" {
  set_time_limit(120s)
  tab = arrive(journal_with([0, 1, 2])).tab
  for (width, height) in [(360, 740), (740, 360)] {
    tab.resize(width, height)
    wait(1s)
    expect not tab.overflows_horizontally(css("html"))
    (wall, sheets) = (tab.bounding_box(css(".wall")), tab.bounding_box(css(".panels")))
    expect 0.79 < wall.width / wall.height <= 3.0 and sheets.y + sheets.height <= F64(height)
  }
}

test "the notebook's button is in a small window that's wider than it's tall" {
  set_time_limit(120s)
  tab = arrive().tab
  tab.resize(600, 540)
  wait(1s)
  button = tab.bounding_box(css("#notebook"))
  expect button.x + button.width <= 600.0
}

test "every control is inside the window, in windows of every shape" {
  set_time_limit(240s)
  tab = arrive(journal_with(all_ten)).tab
  tab.click("Hold the torch to one side")
  for width in [320, 400, 480, 568, 667, 767, 768, 1280] {
    for height in [320, 511, 512, 700, 1024] {
      tab.resize(width, height)
      window = (width, height, tab.overflows_horizontally(css("html")))
      expect window == (width, height, false)
      for box in tab.bounding_boxes(css("header input, header button, .walk, .panel")) {
        expect box.x >= 0.0 and box.x + box.width <= F64(width)
        expect box.y >= 0.0 and box.y + box.height <= F64(height)
      }
    }
  }
}

test "the title is whole or gone, Layers is clear of the welcome, and Tracing of the window's edge" {
  set_time_limit(240s)
  has_touch_screen = each(false, true)
  tab = arrive(journal_with(all_ten, crossings: all_ten), has_touch_screen).tab
  for width in [320, 360, 568, 687, 688, 735, 736, 768, 1280] {
    for height in [320, 375, 511, 512, 568, 740] {
      if max(width, height) < 568 { continue }
      tab.resize(width, height)
      has_title = tab.is_visible(css("h1"))
      expect has_title or (width < 736 and height < 512)
      is_cut = has_title and tab.overflows_horizontally(css("h1"))

      (layers, stage) = (tab.bounding_box("Layers"), tab.bounding_box(css(".stage")))
      words = tab.bounding_boxes(css(".welcome > *"))
      is_clear = words.all(box => is_within(box, stage) and not box.overlaps(layers))

      tracing = tab.bounding_box(css(".tracing"))
      is_inside = tracing.x + tracing.width <= F64(width - 8)
        and not tab.overflows_horizontally(css(".tracing, .settings, .slant"))

      expect (width, height, is_cut, is_clear, is_inside) == (width, height, false, true, true)

      // On a phone that's on its side, the header takes just one row from the wall.
      expect height >= 512 or (width, height, stage.y < 60.0) == (width, height, true)
    }
  }
}
