// Steps that the page tests share. Their points are in the wall's own cells.
import json
import test_tabs { BoundingBox, BrowserTab, TestColor, css, open_blank_tab, wait }
import ./drawing/torch { flickering }
import ./rules/cave { Animal, Cave, engrave, panels, wall_height, wall_width }
import ./rules/crossings { crossings_in }
import ./rules/explorer { Explorer }
import ./rules/geometry { Point, point }
import ./rules/journal { CaveNumber, Journal, key_of, last_visited_key }
import ./rules/light { picture }
import ./rules/surface { Side, Surface }

// A tab, and the column of the wall that she should be facing.
pub data Player { tab: BrowserTab, place: F64 = panels[0].middle.x }

// Tabs of one browser share what's saved, and take in each other's tracing.
pub fn arrive(saved: Str? = none, has_touch_screen: Bool = false, browser: Str = "tab") -> Player {
  tab = open_blank_tab(browser: browser)
  if has_touch_screen { tab.add_touch_screen() }
  if saved is some(text) {
    cave = json.try_decode<Journal>(text)?.cave else 1
    tab.store(:local, key_of(cave), text)
    tab.store(:local, last_visited_key, "{cave}")
  }

  arrive_at("/", tab)
}

// Lighting a frame is slow in a test, so the window is small and has few of them.
pub fn arrive_at(address: Str, tab: BrowserTab) -> Player {
  tab.resize(900, 700)
  tab.visit(address)
  tab.set_frame_rate(2)
  wait(1s)
  Player { tab }
}

pub fn Player.in_window(self, size: (Int, Int)) -> Player {
  @tab.resize(size.0, size.1)
  wait(1s)
  self
}

// Presses the welcome's button. The light takes up to 4 seconds to settle.
pub fn Player.begin(self) -> Player {
  @tab.click("Hold the torch to one side")
  self
}

// A ring goes by its newer animal, so this stands for all of a cave's rings too.
pub const all_ten = List.filled_by(10, i => i)

pub const second_panel = [1, 2]
pub const third_panel = [3, 4, 5]
pub const fourth_panel = [6, 7, 8, 9]

// What's saved once these animals of a cave are traced, and these crossings are read.
pub fn journal_with(animals: [Int], crossings: [Int] = [], cave: CaveNumber = 1) -> Text {
  var journal = Journal { cave, read: Set.of(crossings) }
  for i, spot in Cave(cave).spots {
    if animals.has(spot.animal) { journal.tracing.spots.add(i) }
  }

  json.encode(journal)
}

// The first horse is finished, or this many spots short of that, with none of its back traced.
pub fn journal_with_bare_back(spots_short: Int = 0) -> Text {
  count = Cave(1).spots.count(spot => spot.animal == 0)
  var journal = Journal {}
  for i in count / 5 + spots_short..count { journal.tracing.spots.add(i) }
  json.encode(journal)
}

// Stores what another tab would, in leaving each cave from the first until it's in this one.
pub fn Player.leave_in_another_tab(self, to: CaveNumber, is_heard: Bool = true) {
  for cave in 1..to {
    @tab.store(:local, last_visited_key, "{cave + 1}", is_heard: is_heard)
    @tab.store(
      :local,
      key_of(cave),
      json.encode(Journal { cave, times_left: 1 }),
      is_heard: is_heard,
    )
  }
}

// Her place is in the middle of the view, unless the view would then pass an end of the wall.
pub fn Player.on_screen(self, at: Point) -> Point {
  box = @tab.bounding_box(css(".wall"))
  scale = box.height / F64(wall_height)
  width = box.width / scale
  (at - point((@place - width / 2.0).clamp(0.0, F64(wall_width) - width), 0)) * scale
}

pub fn Player.point_at(self, at: Point) {
  spot = @on_screen(at)
  @tab.point_at(css(".wall"), spot.x, spot.y)
}

pub fn Player.drag(self, path: [Point]) {
  @point_at(path[0])
  @tab.pointer_down()
  for at in path[1..] { @point_at(at) }
  @tab.pointer_up()
}

pub fn Player.hold_torch_at(self, at: Point) {
  @drag([at])
  wait(1500ms)
}

pub fn Player.red_of_rock(self, at: Point) -> Int {
  spot = @on_screen(at)
  @tab.color_at(css("#rock"), spot.x, spot.y).r
}

// What's drawn over the rock. A cell's own point is in the middle of its pixel.
pub fn Player.overlay_at(self, at: Point) -> TestColor {
  spot = @on_screen(at + 0.5)
  @tab.color_at(css("#overlay"), spot.x, spot.y)
}

pub fn Player.is_flame_at(self, at: Point) -> Bool {
  color = @overlay_at(at)
  color.a == 255 and color.r == 255 and color.g > 190
}

// Looks for the white chalk of the first cave's first horse.
pub fn Player.is_marked_at(self, at: Point) -> Bool {
  color = @overlay_at(at)
  color.a > 100 and color.b > 120
}

// Whether the rock's canvas has exactly the lighting's picture of a wall, at these points. The
// flame has to be still, and either where `begin` leaves it or, if it's head on, where it starts.
pub fn Player.shows_rock(self, wall: Surface, points: [Point], is_head_on: Bool = false) -> Bool {
  box = @tab.bounding_box(css("#rock"))
  width = Side(@tab.attribute(css("#rock"), "width")?.to_int() else panic("it has a width"))
  var explorer = Explorer()
  if not is_head_on {
    explorer.set_slant(1.0)
    explorer.reach_to(point(440, 130))
  }

  explorer.fit_view(F64(width) / F64(wall_height))
  explorer.walk_and_draw_flame_in(@place)
  for _ in 0..20 { explorer.advance(1.0) }
  pixels = picture(wall, flickering(explorer.light(), 0.0), u16(explorer.view_left()), width)
  points.all(at => {
    cell = wall.cell_at(at)
    (x, y) = (cell % wall.width - explorer.view_left(), cell / wall.width)
    on_canvas =
      (point(F64(x), F64(y)) + 0.5) * point(box.width / F64(width), box.height / F64(wall_height))
    shown = @tab.color_at(css("#rock"), on_canvas.x, on_canvas.y)
    [shown.r, shown.g, shown.b] == pixels[(y * width + x) * 4..][..3].map(byte => Int(byte))
  })
}

// Whether the rock is that of a cave in which only these animals were ever cut. It looks along
// every animal of her panel, and round each ring.
pub fn Player.shows_only(self, cave: Cave, animals: [Int]) -> Bool {
  panel = panels.find_where(it => it.middle.x == @place) else panic("she's at a panel")
  spots = cave.spots.filter(spot => cave.animals[spot.animal].panel == panel)
  rings = crossings_in(cave).filter(ring => ring.panel == panel)
  points = spots.chunks(80).list().map(it => it[0].at + it[0].heading.perpendicular() * 2.0)
    + rings.flat_map(ring => [-2.0, 2.0].map(step => ring.at + ring.older.heading * step).list())
  @shows_rock(engrave(cave.number, cave.rock(), animals.map(i => cave.animals[i])).wall, points)
}

// Follows a line in one stroke, as roughly as a hand would.
pub fn Player.trace(self, line: [Point]) {
  @drag(line.chunks(9).list().map(part => part[0]) + [line[line.size - 1]])
}

// Traces part of the first animal's back, and returns what its sheet then says.
pub fn Player.trace_some(self, cave: CaveNumber = 1) -> List<Text> {
  @hold_torch_at(point(700, 60))
  @trace(Cave(cave).animals[0].lines[0][35..55])
  expect @captions(1)[0].ends_with("%")
  @captions(1)
}

// The words under each of a panel's sheets. Panels are numbered from 1.
pub fn Player.captions(self, panel: Int) -> List<Text> { @tab.texts(css("#panel-{panel} small")) }

// The cave that the notebook's heading names.
pub fn Player.cave(self) -> Int? {
  @tab.click(css("#notebook"))
  heading = @tab.texts(css(".notebook h2")).join("")
  @tab.click("Back to the wall")
  heading.strip_prefix("The animals of cave ")?.to_int()
}

pub fn Player.hint(self) -> Text { @tab.texts(css(".hint")).join("") }

pub fn Player.walk_to_panel(edit self, panel: Int) {
  @tab.click(css("#panel-{panel}"))
  wait(4s)
  @place = panels[panel - 1].middle.x
}

// Goes over each animal's lines with the flame in one corner after another, until they're finished.
pub fn Player.trace_all(self, animals: [Animal]) {
  for corner in [point(-380, 60), point(380, 60), point(380, 640)] {
    @hold_torch_at(corner + point(@place, 0))
    for animal in animals {
      for line in animal.lines {
        if not @captions(animal.panel + 1).has(animal.kind.title) { @trace(line) }
      }
    }
  }
}

// How much brighter the lower side of an animal's back is than the upper, on average.
pub fn Player.contrast_of_back(self, cave: Cave, animal: Int) -> Int {
  back = cave.animals[animal].lines[0][40..60]
  step = point(0, 1.8)
  back.sum(at => @red_of_rock(at + 0.5 + step) - @red_of_rock(at + 0.5 - step)) / 20
}

// Walks to a panel of a saved journal, with the torch held to one side, and opens its layers.
pub fn open_layers(journal: Str, panel: Int, has_touch_screen: Bool = false) -> Player {
  var player = arrive(journal, has_touch_screen)
  player.tab.set_reduced_motion(true)
  player.tab.click("Hold the torch to one side")
  player.walk_to_panel(panel)
  player.tab.click("Layers")
  wait(4s)
  player
}

// Presses an animal's Lift, and returns what the list then says.
pub fn Player.lift(self, name: Str) -> Text {
  @tab.click("Lift the {name}")
  wait(1s)
  if @tab.is_visible("Lifted: {name}") { "Lifted" } else { @tab.texts(css(".layers p")).join("") }
}

pub fn Player.put_one_back(self) {
  @tab.click("Put one back")
  wait(1s)
}

pub fn saved_file(tab: BrowserTab) -> Text {
  tab.click("Save the drawings")
  tab.downloads().last()?.text() else panic("nothing was saved")
}

pub fn words_in(file: Str) -> List<Text> {
  file.split_text("<text").list()[1..].map(rest => "{rest.cut('>').1?.cut('<').0 else ""}")
}

pub fn is_within(inner: BoundingBox, outer: BoundingBox) -> Bool {
  outer.x <= inner.x
    and inner.x + inner.width <= outer.x + outer.width
    and outer.y <= inner.y
    and inner.y + inner.height <= outer.y + outer.height
}
