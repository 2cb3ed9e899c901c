import math { tau }
import test_tabs { TestColor, css, wait }
import ./playing {
  Player, all_ten, arrive, fourth_panel, journal_with, journal_with_bare_back, open_layers,
  saved_file,
}
import ./rules/bestiary { sketch_of }
import ./rules/cave { Animal, Cave }
import ./rules/close_up { magnified }
import ./rules/crossings { crossings_in }
import ./rules/geometry { Point, distance, point }
import ./rules/journal { key_of }

with test_tabs

// It looks at the legs and belly, which are out of the torch's glow, where no other animal is.
fn Player.has_chalk_on(self, cave: Cave, animal: Int) -> Bool {
  clear = cave.spots.filter(spot => {
    spot.animal == animal
      and 4 <= spot.line <= 7
      and spot.index == 10
      and cave.spots.all(it => it.animal == animal or distance(it.at, spot.at) > 8.0)
  })

  marked = clear.count(spot => @overlay_at(spot.at).a > 0)
  expect clear.size >= 2 and (marked == 0 or marked == clear.size)
  marked > 0
}

test "an animal's grooves, chalk and ring go as it's lifted, and come back with it" {
  set_time_limit(180s)
  (cave, player) = (Cave(1), open_layers(journal_with([1, 2], crossings: [2]), 2))
  expect player.shows_only(cave, [1, 2]) and not player.shows_only(cave, [1])

  expect player.lift("watchful hind") == "Lifted"
  expect player.shows_only(cave, [1]) and player.tab.count(css(".ring")) == 0
  expect player.has_chalk_on(cave, 1) and not player.has_chalk_on(cave, 2)

  expect player.lift("grazing mare") == "Lifted"
  expect player.shows_only(cave, []) and not player.has_chalk_on(cave, 1)

  player.put_one_back()
  expect player.shows_only(cave, [1]) and player.tab.count(css(".ring")) == 0
  expect player.has_chalk_on(cave, 1) and not player.has_chalk_on(cave, 2)

  player.put_one_back()
  expect player.shows_only(cave, [1, 2]) and player.tab.count(css(".ring")) == 1
  expect player.has_chalk_on(cave, 1) and player.has_chalk_on(cave, 2)
}

// How much of an animal's back is marked, and how much of a circle round its shoulder, in tenths.
fn Player.tenths_marked(self, cave: Cave, animal: Int) -> List<Int> {
  Animal { kind, pose, lines, .. } = cave.animals[animal]
  shoulder = pose.place(sketch_of(kind).shoulder)
  radius = 7.5 * (pose.figure.size.x + pose.figure.size.y)
  circle = List.filled_by(30, i => shoulder + point(radius, 0).rotate(turn(F64(i) / 30.0)))
  back = List.filled_by(30, i => lines[0][i * lines[0].size / 30])
  [back, circle].map(points => points.count(at => @overlay_at(at).a > 100) / 3)
}

fn turn(share: F64) -> Point { point((tau * share).cos(), (tau * share).sin()) }

// Another animal's chalk may cross a line here and there.
fn Player.has_dashes_on(self, cave: Cave, animal: Int) -> Bool {
  tenths = @tenths_marked(cave, animal)
  expect tenths.all(it => it <= 2) or tenths.all(it => 4 <= it <= 8)
  tenths[0] >= 4
}

test "only the animal that was lifted last leaves dashes, and the Tracing switch hides them" {
  set_time_limit(180s)
  (cave, player) = (Cave(1), open_layers(journal_with([1, 2], crossings: [2]), 2))
  expect player.lift("watchful hind") == "Lifted" and player.has_dashes_on(cave, 2)
  expect player.lift("grazing mare") == "Lifted"
  expect player.has_dashes_on(cave, 1) and not player.has_dashes_on(cave, 2)

  player.tab.click("Tracing")
  wait(1s)
  expect player.tenths_marked(cave, 1) == [0, 0]
  player.tab.click("Tracing")

  player.put_one_back()
  expect player.has_dashes_on(cave, 2) and player.tenths_marked(cave, 1)[0] == 10
  player.put_one_back()
  [back, circle] = player.tenths_marked(cave, 2) else panic("there are two")
  expect back == 10 and circle <= 2
}

test "the oldest animal can be lifted first if it has no ring, and the rest stay as they were cut" {
  set_time_limit(120s)
  player = open_layers(journal_with(fourth_panel, crossings: all_ten, cave: 19), 4)
  expect player.lift("steppe bison") == "Lifted"
  expect player.shows_only(Cave(19), [7, 8, 9]) and player.tab.count(css(".ring")) == 2
}

// The colors in the glass at these points of the wall, and all that the lens says.
fn Player.look_in_ring(self, ring: Int, points: [Point]) -> (List<TestColor>, List<Text>) {
  @tab.click("Examine crossing {ring}")
  wait(1s)
  scale = @tab.bounding_box(css(".glass")).width / 400.0
  colors = points.map(at => @tab.color_at(css(".glass canvas"), at.x * scale, at.y * scale))
  words = @tab.texts(css(".lens :is(.dot, p)"))
  @tab.click("Back to the wall")
  (colors, words)
}

test "a lifted animal's groove is gone from the lens, and the rest of the lens is as before" {
  set_time_limit(120s)
  (cave, player) = (Cave(1), open_layers(journal_with(fourth_panel, crossings: all_ten), 4))
  middle = crossings_in(cave)[3].at
  bison = cave.spots.filter(spot => spot.animal == 9).min_by(spot => distance(spot.at, middle))
    else panic("it has spots")
  side = bison.heading.perpendicular() * 1.8
  points = magnified([middle, bison.at + side, bison.at - side], middle)
  (before, words) = player.look_in_ring(4, points)
  expect words.last() == "Yes. The watchful hind (B) was cut over the walking horse (A)."

  expect player.lift("steppe bison") == "Lifted" and not player.tab.is_visible("Examine crossing 5")
  (after, words_after) = player.look_in_ring(4, points)
  expect words_after == words and after[0] == before[0]
  expect (before[1].r - before[2].r).abs() > 60 and (after[1].r - after[2].r).abs() < 20
}

type Exit = close | escape | walk_away | reload

test "closing the list, walking away or reloading puts everything back, and nothing was saved" {
  set_time_limit(240s)
  journal = journal_with(fourth_panel, crossings: all_ten)
  var player = open_layers(journal, 4)
  tab = copy player.tab
  expect player.lift("steppe bison") == "Lifted"
  match each(Exit.close, :escape, :walk_away, :reload) {
    :close => tab.click("Close")
    :escape => tab.press("escape")
    :walk_away => tab.click(css("#panel-3"))
    :reload => {
      tab.reload()
      wait(1s)
      tab.click("Hold the torch to one side")
    }
  }

  player.walk_to_panel(4)
  wait(4s)
  expect tab.count(css(".layers")) == 0 and tab.count(css(".ring")) == 3
  expect player.shows_only(Cave(1), fourth_panel) and tab.stored(:local, key_of(1)) == journal
  tab.click("Layers")
  expect tab.is_visible("Lift the steppe bison")
}

test "when another tab goes on to the next cave, the list closes and that cave is whole" {
  set_time_limit(120s)
  player = open_layers(journal_with([0]), 1)
  expect player.lift("galloping horse") == "Lifted"

  // Cave 2 begins with a galloping horse too.
  cave = Cave(2)
  expect cave.animals[0].kind == :galloping_horse
  player.tab.store(:local, key_of(2), journal_with([0], cave: 2))
  player.leave_in_another_tab(2)
  wait(4s)
  expect player.tab.count(css(".layers")) == 0 and player.shows_only(cave, [0])
}

test "the sheets, the notebook and the saved file stay as they were while animals are lifted" {
  set_time_limit(120s)
  player = open_layers(journal_with([1, 2], crossings: [2]), 2)
  var seen = List<(List<Text>, Int, Text)>()
  for lifted in [none, some("watchful hind"), some("grazing mare")] {
    if lifted is some(name) { expect player.lift(name) == "Lifted" }
    player.tab.click("Notebook (2)")
    file = saved_file(player.tab)
    seen.push(
      (player.tab.texts(css(".panels, .notebook")), player.tab.count(css(".drawing path")), file)
    )
    player.tab.press("escape")
  }

  expect seen.all(it => it == seen[0])
}

test "while the list is open the flame moves, but a drag along a groove adds no point" {
  set_time_limit(120s)
  (journal, back) = (journal_with_bare_back(), Cave(1).animals[0].lines[0])
  player = open_layers(journal, 1)
  player.tab.click("Tracing")
  player.hold_torch_at(point(700, 60))
  player.drag([point(700, 60), point(650, 80)])
  wait(1s)
  expect player.is_flame_at(point(650, 80))
  player.trace(back[35..55])
  expect player.tab.stored(:local, key_of(1)) == journal and not player.tab.is_checked("Tracing")

  player.tab.click("Close")
  wait(1s)
  expect not player.hint().starts_with("No groove shows")
  player.trace(back[35..55])
  expect player.tab.stored(:local, key_of(1)) != journal
}

test "an animal that's lifted as soon as it's finished takes its flare with it, and ends the stroke" {
  set_time_limit(120s)
  cave = Cave(1)
  (player, back) = (arrive(journal_with_bare_back(spots_short: 5)), cave.animals[0].lines[0])
  player.hold_torch_at(point(700, 60))
  player.point_at(back[35])
  player.tab.pointer_down()
  player.point_at(back[50])
  journal = player.tab.stored(:local, key_of(1))
  player.tab.press_in("Layers", "enter")
  player.tab.press_in("Lift the galloping horse", "enter")
  wait(600ms)
  player.point_at(back[65])
  expect not player.has_chalk_on(cave, 0) and player.tab.stored(:local, key_of(1)) == journal
}
