import test_tabs { css, open_blank_tab, wait }
import ./playing { Player, arrive, arrive_at, journal_with }
import ./rules/cave { Cave }
import ./rules/geometry { point }
import ./rules/journal { key_of }

with test_tabs

const bad_link = "That link doesn't lead to a cave."

fn open(address: Str) -> Player { arrive_at(address, open_blank_tab()) }

fn Player.reload(self) {
  @tab.reload()
  wait(1s)
}

fn Player.leave(self, is_asked: Bool = false) {
  @tab.click(css("#notebook"))
  @tab.click("Leave for a new cave")
  if is_asked { @tab.click("Leave") }
  wait(1s)
}

test "a link opens its cave at the first panel, and a later visit without one finds her there" {
  set_time_limit(120s)
  player = open("/?cave=19")
  expect player.cave() == 19 and not player.tab.is_visible(bad_link)
  expect player.tab.texts(css(".thumbnail small")) == List<Text>.filled(10, "Not found")
  expect player.tab.attribute(css("#panel-1"), "aria-current") == "location"
  player.tab.close()
  expect open("/").cave() == 19
}

test "a linked cave's rock is the same in the browser as when it's made outside one" {
  set_time_limit(120s)
  player = open("/?cave=19")
  player.tab.set_reduced_motion(true)
  player.tab.click("Hold the torch to one side")
  wait(4s)
  expect player.shows_only(Cave(19), [0]) and not player.shows_only(Cave(1), [0])
}

test "leaving a linked cave goes on to the next, and a reload stays there" {
  set_time_limit(120s)
  player = open("/?cave=19")
  player.tab.set_storage_full(each(false, true))
  player.leave()
  expect player.cave() == 20 and player.tab.address() == "/?cave=20"
  player.reload()
  expect player.cave() == 20
}

test "a plain address stays plain as she leaves" {
  set_time_limit(120s)
  player = open("/")
  player.leave()
  expect player.cave() == 2 and player.tab.address() == "/"
}

test "leading zeros are allowed, and the rest of the query is ignored" {
  set_time_limit(120s)
  (query, cave) = each(("from=mail&cave=007", 7), ("from=mail", 1), ("a=%&cave=3&cave=4#b", 3))
  player = open("/?{query}")
  expect player.cave() == cave and not player.tab.is_visible(bad_link)
}

test "a link with any other value gives the first cave, and says so" {
  set_time_limit(240s)
  value = each("0", "1000001", "-3", "2.5", "1e3", "horse", "", "99999999999999999999999", "%FF")
  player = open("/?cave={value}")
  expect player.tab.is_visible(bad_link) and player.cave() == 1
}

test "a bad link leaves her in the cave that she was last in, with her work" {
  set_time_limit(120s)
  tab = arrive(journal_with([0], cave: 7)).tab
  player = arrive_at("/?cave", tab)
  expect tab.is_visible(bad_link) and player.cave() == 7
  expect player.captions(1) == ["Galloping horse"]
}

test "the last cave has no way on" {
  set_time_limit(120s)
  player = open("/?cave=999999")
  player.leave()
  tab = arrive_at("/?cave=1000000", player.tab).tab
  tab.click("Notebook (0)")
  expect tab.is_visible("The animals of cave 1000000")
    and not tab.is_visible("Leave for a new cave")
}

test "following links, deeper or back, loses nothing in any cave" {
  set_time_limit(180s)
  tab = open_blank_tab()
  tab.store(:local, each("journal", "journal/7"), journal_with([0], cave: 7))
  in_19 = arrive_at("/?cave=19", tab).trace_some(cave: 19)
  in_1 = arrive_at("/?cave=1", tab).trace_some(cave: 1)
  expect arrive_at("/", tab).cave() == 1
  expect arrive_at("/?cave=7", tab).captions(1) == ["Galloping horse"]
  expect arrive_at("/?cave=19", tab).captions(1) == in_19
  expect arrive_at("/?cave=1", tab).captions(1) == in_1
}

test "leaving wipes that cave alone, and what she does when a link brings her back is kept" {
  set_time_limit(180s)
  tab = arrive(journal_with([0], cave: 20)).tab
  tab.store(:local, key_of(19), journal_with([0], cave: 19))
  player = arrive_at("/?cave=19", tab)
  player.leave(is_asked: true)
  expect player.cave() == 20 and player.captions(1) == ["Grazing mare"]

  expect arrive_at("/?cave=19", tab).captions(1) == ["Not found"]
  traced = player.trace_some(cave: 19)
  player.reload()
  expect player.captions(1) == traced
}

test "two tabs can work in different caves at once, and neither moves or wipes the other" {
  set_time_limit(240s)
  (home, linked) = (open("/"), open("/?cave=19"))
  back = Cave(1).animals[0].lines[0]
  home.hold_torch_at(point(700, 60))
  home.point_at(back[35])
  home.tab.pointer_down()
  home.point_at(back[45])
  in_19 = linked.trace_some(cave: 19)
  home.point_at(back[55])
  home.tab.pointer_up()
  in_1 = home.captions(1)
  expect in_1[0].ends_with("%")

  for player in [home, linked] { player.reload() }
  expect (home.cave(), home.captions(1)) == (1, in_1)
  expect (linked.cave(), linked.captions(1)) == (19, in_19)
  linked.leave(is_asked: true)
  expect (home.cave(), home.captions(1), linked.cave()) == (1, in_1, 20)
}

test "coming back to a tab makes its cave the one that she was last in" {
  set_time_limit(120s)
  home = open("/")
  home.tab.hide()
  open("/?cave=19").tab.close()
  home.tab.show()
  home.reload()
  expect home.cave() == 1
}

test "a linked tab goes along when another leaves its cave, and a reload doesn't take it back" {
  set_time_limit(120s)
  (first, second) = (open("/?cave=19"), open("/?cave=19"))
  first.leave()
  second.reload()
  expect second.cave() == 20
}
