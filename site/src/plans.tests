import test_tabs { BrowserTab, css, wait }
import ./drawing/crayons { crayon_for }
import ./playing { all_ten, arrive, fourth_panel, journal_with, saved_file, words_in }
import ./rules/cave { Cave }
import ./rules/geometry { Point, distance }
import ./rules/helpers { points_of }
import ./rules/journal { key_of }

with test_tabs

fn open_notebook(journal: Str, has_touch_screen: Bool = false) -> BrowserTab {
  tab = arrive(journal, has_touch_screen).tab
  tab.click(css("#notebook"))
  tab
}

// Another tab does some more of the work.
fn go_on_to(tab: BrowserTab, journal: Str) {
  tab.store(:local, key_of(1), journal)
  wait(1s)
}

test "a panel has a plan once it's finished, unless it has only one animal" {
  set_time_limit(120s)
  tab = open_notebook(journal_with([0, 1]))
  expect tab.count(css(".plates figure")) == 2 and tab.count(css(".plan")) == 0
  expect words_in(saved_file(tab)) == ["Galloping horse", "Grazing mare"]
  go_on_to(tab, journal_with([0, 1, 2]))
  expect tab.texts(css(".plan h3")) == ["Panel 2"]
  expect tab.texts(css(".plan li")) == ["Grazing mare", "Watchful hind"]
  expect tab.texts(css(".plan p")) == ["Rings still to read: 1."]
}

test "a plan has a sentence for each ring that she has read, and then the order" {
  set_time_limit(120s)
  tab = open_notebook(journal_with(fourth_panel, crossings: [9]))
  expect tab.texts(css(".plan p"))
    == ["The steppe bison was cut over the watchful hind.", "Rings still to read: 2."]
  go_on_to(tab, journal_with(fourth_panel, crossings: all_ten))
  notes: List<Text> = [
    "The steppe bison was cut over the watchful hind.",
    "The walking horse was cut over the grazing mare.",
    "The watchful hind was cut over the walking horse.",
    "Oldest first: grazing mare, walking horse, watchful hind, steppe bison.",
  ]
  expect tab.texts(css(".plan p")) == notes
  key: List<Text> = ["Grazing mare", "Steppe bison", "Walking horse", "Watchful hind"]
  expect words_in(saved_file(tab))[4..] == ["Panel 4"] + key + notes
}

test "a plan names the pairs that the rings leave open" {
  set_time_limit(120s)
  tab = open_notebook(journal_with(fourth_panel, crossings: all_ten, cave: 19))
  expect tab.texts(css(".plan p")) == [
    "The grazing mare was cut over the watchful hind.",
    "The watchful hind was cut over the red deer stag.",
    "Not settled: grazing mare and steppe bison.",
    "Not settled: red deer stag and steppe bison.",
    "Not settled: steppe bison and watchful hind.",
  ]
}

test "the plan of a tangle with no ring says only that it isn't settled" {
  set_time_limit(120s)
  tab = open_notebook(journal_with([1, 2], cave: 327))
  note = "Not settled: red deer stag and steppe bison."
  expect tab.texts(css(".plan p")) == [note] and words_in(saved_file(tab)).last() == note
  expect tab.downloads().map(file => copy file.name) == ["cave-327.svg"]
}

test "a plan's animals are whole, lie as on the wall, and are drawn alphabetically in their inks" {
  set_time_limit(120s)
  tab = open_notebook(journal_with(fourth_panel))
  expect tab.texts(css(".plan li"))
    == ["Grazing mare", "Steppe bison", "Walking horse", "Watchful hind"]
  expect tab.count(css(".plan path")) == 4
  expect tab.attribute(css(".plan li:first-child span"), "style")
    == "border-color: rgb(99, 54, 95);"
  view_box = tab.attribute(css(".plan svg"), "viewBox") else panic("it has one")
  [_, _, width, height] =
    view_box.words().list().filter_map(it => it.to_float()) else panic("it has four")

  var shifts = List<Point>()
  cave = Cave(1)
  for i, animal in [6, 9, 7, 8].map(number => cave.animals[number]) {
    path = css(".plan path:nth-child({i + 1})")
    expect tab.attribute(path, "stroke") == "{crayon_for(animal.kind).ink}"
    drawn = points_of(tab.attribute(path, "d") else "")
    on_wall = animal.lines.flat_map(line => copy line)
    expect drawn.size == on_wall.size
    expect drawn.all(at => 4.0 < at.x < width - 4.0 and 4.0 < at.y < height - 4.0)
    for j, at in drawn { shifts.push(at - on_wall[j]) }
  }

  expect shifts.all(shift => distance(shift, shifts[0]) < 0.2)

  // After its four drawings, the saved file has the very same paths.
  saved = saved_file(tab).split_text("<path ").list()[5..].map(rest => "{rest}")
  expect saved.size == 4
  for i, rest in saved {
    path = css(".plan path:nth-child({i + 1})")
    (lines, ink) = (tab.attribute(path, "d") else "", tab.attribute(path, "stroke") else "")
    expect rest.starts_with("d=\"{lines}\" fill=\"none\" stroke=\"{ink}\"")
  }
}

test "on a small phone, the three plans go under the drawings with no sideways scrolling" {
  set_time_limit(120s)
  tab = open_notebook(journal_with(all_ten, crossings: all_ten), has_touch_screen: true)
  for (width, height) in [(320, 568), (568, 320)] {
    tab.resize(width, height)
    expect tab.texts(css(".plan h3")) == ["Panel 2", "Panel 3", "Panel 4"]
    expect not tab.overflows_horizontally(css("html, .notebook, .plans, .plan"))
    plates = tab.bounding_box(css(".plates"))
    parts = tab.bounding_boxes(css(".plan :is(h3, svg, li, p)"))
    expect parts.all(part => part.y >= plates.y + plates.height and part.height >= 20.0)
    expect parts.all(part => parts.count(other => other.overlaps(part)) == 1)
    expect tab.bounding_boxes(css(".plan svg")).all(drawing => drawing.width >= 230.0)
  }
}
