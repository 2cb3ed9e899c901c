import codec
import json
import test_tabs { BoundingBox, BrowserTab, css, wait }
import ./drawing/crayons { crayon_for }
import ./playing {
  Player, all_ten, arrive, fourth_panel, is_within, journal_with, second_panel, third_panel,
}
import ./rules/bestiary { Kind }
import ./rules/cave { Cave }
import ./rules/crossings { crossings_in }
import ./rules/geometry { distance }
import ./rules/helpers { is_well_inside }
import ./rules/journal { Journal, key_of }

with test_tabs

const tangles = second_panel.list() + third_panel.list() + fourth_panel.list()

test "she untangles two animals, and reads which was cut later" {
  set_time_limit(300s)
  var player = arrive()
  (tab, cave) = (copy player.tab, Cave(1))
  crossing = crossings_in(cave)[0]
  tab.click("Hold the torch to one side")
  player.walk_to_panel(2)
  player.hold_torch_at(crossing.at - (crossing.older.heading + crossing.newer.heading) * 150.0)
  player.drag([crossing.at - crossing.older.heading * 20.0, crossing.at])
  expect not tab.is_visible("Examine crossing 1")

  player.trace_all(cave.animals[1..3])
  expect player.captions(2) == ["Grazing mare", "Watchful hind"]
  expect player.hint()
    == "Which groove was cut later? Put the lens to a ring, where two grooves cross."
  (ring, wall) = (tab.bounding_box("Examine crossing 1"), tab.bounding_box(css(".wall")))
  middle = point(ring.x - wall.x, ring.y - wall.y) + ring.width / 2.0
  expect distance(middle, player.on_screen(crossing.at)) < 2.0

  tab.click("Examine crossing 1")
  expect tab.texts(css(".answers button")) == ["A Grazing mare", "B Watchful hind"]
  (lilac, green) = ("rgb(230, 179, 255)", "rgb(159, 240, 184)")
  expect tab.texts(css(".dot[style*='{lilac}']")) == ["A", "A"]
  expect tab.texts(css(".dot[style*='{green}']")) == ["B", "B"]
  tab.click(css(".answers button", text: "A Grazing mare"))
  expect tab.texts(css(".lens p"))
    == ["Look again. That groove stops where the other goes through it."]
  tab.press("escape")
  expect player.hint().starts_with("Which groove was cut later?")

  tab.click("Examine crossing 1")
  expect tab.has_text(css(".lens p"), "The later groove runs straight through")
  tab.click(css(".answers button", text: "B Watchful hind"))
  expect tab.texts(css(".lens p"))
    == ["Yes. The watchful hind (B) was cut over the grazing mare (A)."]
  tab.click("Back to the wall")
  expect player.hint().starts_with("You have drawn every animal here.")

  tab.reload()
  wait(1s)
  tab.click("Notebook (2)")
  expect tab.is_visible("Cut over the grazing mare")
}

// `offset` is from the middle of the glass, as a share of its width.
fn red_in_glass(tab: BrowserTab, offset: Point) -> Int {
  at = (offset + 0.5) * tab.bounding_box(css(".glass")).width
  tab.color_at(css(".glass canvas"), at.x, at.y).r
}

test "in the lens, the newer groove's shadow runs through the middle, toward its own dot" {
  set_time_limit(120s)
  var player = arrive(journal_with(second_panel)).begin()
  player.walk_to_panel(2)
  (tab, newer) = (player.tab, crossings_in(Cave(1))[0].newer)
  tab.click("Examine crossing 1")
  for toward_light in [newer.heading.perpendicular(), -newer.heading.perpendicular()] {
    tab.type("Turn the light", "{degrees_of(toward_light)}")
    wait(1s)
    expect red_in_glass(tab, toward_light * 0.035) + 60 < red_in_glass(tab, toward_light * -0.035)
  }

  glass = tab.bounding_box(css(".glass"))
  dot = tab.bounding_boxes(css(`.dot[title="Watchful hind"]`))[0]
  offset = point(dot.x - glass.x, dot.y - glass.y) + (dot.width - glass.width) / 2.0
  expect offset.normalize_or_zero().dot(newer.heading) > 0.99
}

test "pointing in the glass turns the light to that side" {
  set_time_limit(120s)
  var player = arrive(journal_with(second_panel)).begin()
  player.walk_to_panel(2)
  player.tab.click("Examine crossing 1")
  wait(1s)
  middle = player.tab.bounding_box(css(".glass")).width / 2.0
  for (across, down, degrees) in [(80.0, 0.0, "0"), (0.0, 80.0, "90"), (0.0, -80.0, "-90")] {
    player.tab.point_at(css(".glass"), middle + across, middle + down)
    expect player.tab.value("Turn the light") == degrees
  }
}

test "a crossing has no ring while one of its animals is only begun" {
  set_time_limit(120s)
  var journal = json.decode<Journal>(journal_with([1]))
  journal.tracing.spots.add(
    Cave(1).spots.find_where(spot => spot.animal == 2) else panic("it has spots")
  )
  var player = arrive(json.encode(journal))
  player.walk_to_panel(2)
  expect player.captions(2) == ["Grazing mare", "1%"] and player.tab.count(css(".ring")) == 0
  player.tab.store(:local, key_of(1), journal_with(second_panel))
  wait(1s)
  expect player.tab.count(css(".ring")) == 1
}

// Rings are numbered from 1, as their labels are.
fn open_ring(edit player: Player, cave: Cave, ring: Int) {
  player.walk_to_panel(crossings_in(cave)[ring - 1].panel + 1)
  player.tab.click("Examine crossing {ring}")
  wait(1s)
}

// The selector of each dot, and the kind of animal whose groove is under it.
fn dots_in_glass(tab: BrowserTab, cave: Cave, crossing: Crossing) -> List<(Text, Kind)> {
  glass = tab.bounding_box(css(".glass"))
  var dots = List<(Text, Kind)>()
  for i, dot in tab.bounding_boxes(css(".dot")) {
    // The glass is 50 of the wall's cells across.
    offset = point(dot.x - glass.x, dot.y - glass.y) + (dot.width - glass.width) / 2.0
    at = crossing.at + offset * (50.0 / glass.width)
    spot = cave.spots.min_by(spot => distance(spot.at, at)) else panic("it has spots")
    expect distance(spot.at, at) < 1.0 and is_well_inside(cave, spot.animal, spot.at)
    dots.push((css(".dot:nth-of-type({i + 1})"), cave.animals[spot.animal].kind))
  }

  dots
}

// Here the bison's groove ends inside the lens, and one of the horse's lies just beyond it.
test "each dot in the lens is on a groove of its own animal" {
  set_time_limit(120s)
  cave = Cave(64)
  var player = arrive(journal_with(all_ten, cave: 64))
  open_ring(edit player, cave, 1)
  crossing = crossings_in(cave)[0]
  dots = dots_in_glass(player.tab, cave, crossing)
  for (dot, kind) in dots { expect player.tab.attribute(dot, "title") == "{kind.title}" }
  for strand in [crossing.older, crossing.newer] {
    expect dots.count(dot => dot.1 == cave.animals[strand.animal].kind) == 2
  }
}

// The browser gives a style's color back as red, green and blue.
fn has_chalk_of(tab: BrowserTab, target: Str, kind: Kind) -> Bool {
  rgb = codec.from_hex(crayon_for(kind).chalk[1..]) else panic("a chalk is in hex")
  style = tab.attribute(target, "style") else return false
  style.contains("background-color: rgb({rgb[0]}, {rgb[1]}, {rgb[2]})")
}

// It's written out by hand, so that it can't share a mistake with the page.
const alphabetical = [Kind.galloping_horse, :grazing_horse, :stag, :bison, :horse, :hind]

test "at every ring, dots and answers have their animal's letter and color, and A comes first" {
  set_time_limit(240s)
  cave = Cave(each(1, 3))
  var player = arrive(journal_with(tangles, cave: cave.number)).begin()
  tab = copy player.tab
  var right_answers = Set<Text>()
  for i, crossing in crossings_in(cave) {
    open_ring(edit player, cave, i + 1)
    (older, newer) =
      (cave.animals[crossing.older.animal].kind, cave.animals[crossing.newer.animal].kind)
    [a, b] = alphabetical.filter(kind => kind == older or kind == newer) else panic("there are two")
    dots = dots_in_glass(tab, cave, crossing)
    expect Set.of(dots.map(dot => dot.1)).size == 2
    for (dot, kind) in dots {
      expect tab.texts(dot) == [if kind == a { "A" } else { "B" }] and has_chalk_of(tab, dot, kind)
    }

    // A screen reader goes through the dots in this order, so it mustn't follow their ages either.
    expect tab.texts(css(".dot")) == tab.texts(css(".dot")).sorted()

    expect tab.texts(css(".answers button")) == ["A {a.title}", "B {b.title}"]
    for (answer, kind) in [(".answers > :first-child", a), (".answers > :last-child", b)] {
      expect has_chalk_of(tab, css("{answer} .letter"), kind)
      expect tab.attribute(css("{answer} path"), "stroke") == "{crayon_for(kind).chalk}"
    }

    (right, wrong) = if newer == a { ("A", "B") } else { ("B", "A") }
    right_answers.add(right)
    tab.click(css(".answers button", text: "{wrong} {older.title}"))
    expect tab.has_text(css(".lens p"), "Look again.")
    tab.click(css(".answers button", text: "{right} {newer.title}"))
    (over, under) = (newer.title.lower_ascii(), older.title.lower_ascii())
    expect tab.texts(css(".lens p"))
      == ["Yes. The {over} ({right}) was cut over the {under} ({wrong})."]
    tab.click("Back to the wall")
  }

  // Otherwise an order that went by age could pass for the alphabet's.
  expect right_answers.size == 2
}

test "in a crowded tangle, each glass still has an A and a B, well inside their own grooves" {
  set_time_limit(240s)
  cave = Cave(each(990, 1048, 1374, 999_683))
  var player = arrive(journal_with(tangles, cave: cave.number)).begin()
  tab = copy player.tab
  for i, crossing in crossings_in(cave) {
    open_ring(edit player, cave, i + 1)
    named =
      dots_in_glass(tab, cave, crossing).map(((dot, kind)) => "{tab.texts(dot)[0]} {kind.title}")
    answers = tab.texts(css(".answers button"))
    expect answers.all(it => named.has(it)) and named.all(it => answers.has(it))
    tab.click("Back to the wall")
  }
}

// Its dots are lilac and blue, which look alike to someone with red-green color blindness.
test "cave 3's first ring can be read by its letters, which are the same after a reload" {
  set_time_limit(120s)
  cave = Cave(3)
  var player = arrive(journal_with(second_panel, cave: cave.number)).begin()
  tab = copy player.tab
  open_ring(edit player, cave, 1)
  expect tab.texts(css(".dot")) == ["A", "A", "B", "B"]
  expect tab.texts(css(".answers button")) == ["A Grazing mare", "B Red deer stag"]
  tab.click(css(".answers button", text: "A Grazing mare"))
  verdict = "Yes. The grazing mare (A) was cut over the red deer stag (B)."
  expect tab.texts(css(".lens p")) == [verdict]

  tab.reload()
  wait(1s)
  open_ring(edit player, cave, 1)
  expect tab.texts(css(`.dot[title="Grazing mare"]`)) == ["A", "A"]
  expect tab.texts(css(`.dot[title="Red deer stag"]`)) == ["B", "B"]
  expect tab.texts(css(".lens p")) == [verdict]
}

test "the stag is A at both of its rings, though it's the newer at one and the older at the other" {
  set_time_limit(120s)
  cave = Cave(1)
  var player = arrive(journal_with(third_panel, cave: cave.number)).begin()
  tab = copy player.tab
  for (ring, other, right) in [(2, "B Steppe bison", "B"), (3, "B Walking horse", "A")] {
    open_ring(edit player, cave, ring)
    expect tab.texts(css(".answers button")) == ["A Red deer stag", other]
    tab.click(css(".answers .letter", text: right))
    expect tab.has_text(css(".lens p"), "Yes.")
    tab.click("Back to the wall")
  }
}

test "rings are numbered, and reached by Tab, panel by panel from left to right" {
  set_time_limit(180s)
  var player = arrive(journal_with(all_ten))
  tab = copy player.tab
  for (panel, rings) in [
    (2, [(1, "Grazing mare", "Watchful hind")][..]),
    (3, [(2, "Red deer stag", "Steppe bison"), (3, "Red deer stag", "Walking horse")][..]),
    (
      4,
      [
        (4, "Walking horse", "Watchful hind"), (5, "Steppe bison", "Watchful hind"),
        (6, "Grazing mare", "Walking horse"),
      ][..],
    ),
  ] {
    player.walk_to_panel(panel)
    tab.focus("The cave wall")
    for (ring, a, b) in rings {
      tab.press("tab")
      expect tab.is_focused("Examine crossing {ring}")
      tab.press("enter")
      expect tab.texts(css(".answers .name")) == [a, b]
      tab.press("escape")
    }

    lefts = tab.bounding_boxes(css(".ring")).map(ring => ring.x)
    expect lefts.size == rings.size and lefts == lefts.sorted()
  }
}

test "a ring that was read when rings went by age is still the one that's read" {
  set_time_limit(120s)

  // A journal has the ring of the stag and the bison as 5.
  var player = arrive(journal_with(all_ten, crossings: [5]))
  for panel in [2, 4, 3] {
    player.walk_to_panel(panel)
    expect player.tab.count(css(".ring.read")) == if panel == 3 { 1 } else { 0 }
  }

  expect player.tab.name_of(css(".ring.read")) == "Examine crossing 2"
}

test "an animal with no clear crossing has no ring" {
  set_time_limit(120s)
  var player = arrive(journal_with(fourth_panel, cave: 19)).begin()
  player.walk_to_panel(4)
  expect player.captions(4).size == 4 and player.tab.count(css(".ring")) == 2
}

// Whether all that's in the lens shows together in this window, at a size that can be used.
fn lens_fits(tab: BrowserTab, window: (Int, Int)) -> Bool {
  tab.resize(window.0, window.1)
  screen = BoundingBox { x: 0, y: 0, width: F64(window.0), height: F64(window.1) }
  lens = tab.bounding_box(css(".lens"))
  parts = tab.bounding_boxes(css(".lens :is(h2, .glass, .slant, p, button)"))
  is_within(lens, screen)
    and parts.all(part => is_within(part, lens) and parts.count(it => it.overlaps(part)) == 1)
    and not tab.overflows_horizontally(css(".lens, .lens .slant, .lens button"))
    and tab.bounding_box(css(".glass")).width >= 176.0
    and tab.bounding_box("Turn the light").width >= 60.0
    and tab.bounding_boxes(css(".letter")).all(dot => dot.width >= 20.0)
}

// Tries each window before an answer, after the wrong one and after the right one.
fn expect_lens_to_fit(tab: BrowserTab, windows: [(Int, Int)], wrong: Str, right: Str) {
  expect windows.filter(window => not lens_fits(tab, window)) == []
  for (letter, reply) in [(wrong, "Look again."), (right, "Yes.")] {
    tab.click(css(".answers .letter", text: letter))
    expect tab.has_text(css(".lens p"), reply)
    expect windows.filter(window => not lens_fits(tab, window)) == []
  }
}

test "on a small phone, either way up, all of the lens is in view" {
  set_time_limit(120s)
  cave = Cave(1)
  var player = arrive(journal_with(second_panel, cave: cave.number)).begin()
  open_ring(edit player, cave, 1)
  windows = [(568, 320), (667, 375), (800, 390), (320, 568)]
  expect_lens_to_fit(player.tab, windows, "A", "B")
}

// A touch screen has larger words and buttons, and this ring has the longest name.
test "all of the lens is in view in any window that's at least as large as a small phone" {
  set_time_limit(300s)
  cave = Cave(3)
  var player =
    arrive(journal_with(fourth_panel, cave: 3), has_touch_screen: each(false, true)).begin()
  open_ring(edit player, cave, 5)
  expect player.tab.texts(css(".answers button")) == ["A Galloping horse", "B Grazing mare"]
  windows = [320, 390, 479, 480, 560, 568, 767, 1280]
    .flat_map(
      width => [320, 390, 511, 512, 567, 568, 591, 592, 640, 720, 1024].map(
        height => (width, height)
      )
    )
    .filter(((width, height)) => max(width, height) >= 568)
  expect_lens_to_fit(player.tab, windows, "A", "B")
}

test "wherever the hint sends her to a ring, it asks the question that the lens does" {
  set_time_limit(120s)
  cave = Cave(1)
  var player = arrive(journal_with(tangles, cave: cave.number)).begin()
  for ring in [1, 2, 4] {
    open_ring(edit player, cave, ring)
    [question] = player.tab.texts(css(".lens h2")) else panic("there should be just one")
    player.tab.click("Back to the wall")
    expect player.hint().starts_with(question)
  }
}
