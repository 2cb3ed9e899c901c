import test_tabs { css, wait }
import ./playing { Player, arrive, journal_with }
import ./rules/cave { Cave, Spot, panels }
import ./rules/explorer { Explorer }
import ./rules/geometry { distance, point }
import ./rules/light { picture }
import ./rules/surface { Side }

with test_tabs

// The torch is drawn over the rock too, so these tests hold it where no animal is.
const corner = point(-480, 40)

fn Player.is_covered(self, spot: Spot) -> Bool {
  at = @on_screen(spot.at + 0.5)
  @tab.color_at(css("#overlay"), at.x, at.y).a > 0
}

fn sample_of(cave: Cave, animal: Int) -> List<Spot> {
  cave.spots.filter(spot => spot.animal == animal).chunks(25).list().map(part => part[0])
}

test "nothing is drawn over a groove that hasn't been traced, head on or in low light" {
  set_time_limit(180s)
  cave = Cave(1)
  var player = arrive()
  for slant in ["0", "100"] {
    player.tab.type("Slant of the light", slant)
    for panel in 0..panels.size {
      player.walk_to_panel(panel + 1)
      player.hold_torch_at(point(player.place, 0) + corner)
      for number, animal in cave.animals {
        if animal.panel != panel { continue }
        expect sample_of(cave, number).filter(spot => player.is_covered(spot)) == []
      }
    }
  }
}

test "tracing one animal gives away nothing of the one that's tangled with it" {
  set_time_limit(120s)
  cave = Cave(1)
  var player = arrive(journal_with([1]))
  player.walk_to_panel(2)
  player.hold_torch_at(point(player.place, 0) + corner)
  traced = cave.animals[1].lines.flat_map(line => copy line)
  apart = sample_of(cave, 2).filter(spot => traced.all(at => distance(at, spot.at) > 8.0))
  expect sample_of(cave, 1).all(spot => player.is_covered(spot))
  expect apart.size > 10 and apart.filter(spot => player.is_covered(spot)) == []
}

test "along the grooves, the rock's canvas has just what the light makes of the surface" {
  set_time_limit(120s)
  (tab, cave) = (arrive().tab, Cave(1))
  tab.set_reduced_motion(true)
  var explorer = Explorer()
  if each(false, true) {
    tab.click("Hold the torch to one side")
    explorer.set_slant(1.0)
    explorer.reach_to(point(440, 130))
  }

  wait(10s)
  for _ in 0..10 { explorer.advance(1.0) }
  box = tab.bounding_box(css("#rock"))
  width = Side(tab.attribute(css("#rock"), "width")?.to_int() else panic("it has a width"))
  explorer.fit_view(F64(width) / F64(wall_height))
  pixels = picture(cave.wall, flickering(explorer.light(), 0.0), u16(explorer.left()), width)
  for spot in sample_of(cave, 0) {
    for side in [-2.0, 0.0, 2.0] {
      cell = cave.wall.cell_at(spot.at + spot.heading.perpendicular() * side)
      (x, y) = (cell % cave.wall.width - explorer.left(), cell / cave.wall.width)
      at = (point(F64(x), F64(y)) + 0.5)
        * point(box.width / F64(width), box.height / F64(wall_height))
      shown = tab.color_at(css("#rock"), at.x, at.y)
      expect [shown.r, shown.g, shown.b]
        == pixels[(y * width + x) * 4..][..3].map(byte => Int(byte))
    }
  }
}
