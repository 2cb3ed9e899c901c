import test_tabs { wait }
import ./playing { arrive, journal_with }
import ./rules/cave { Cave, Spot, panels }
import ./rules/geometry { distance, point }

with test_tabs

// The torch is drawn over the rock too, so these tests hold it where no animal is.
const corner = point(-480, 40)

fn sample_of(cave: Cave, animal: Int) -> List<Spot> {
  cave.spots.filter(spot => spot.animal == animal).chunks(25).list().map(part => part[0])
}

test "nothing is drawn over a groove that hasn't been traced, head on or in low light" {
  set_time_limit(180s)
  cave = Cave(1)
  var player = arrive()
  for slant in ["0", "100"] {
    player.tab.type("Slant of the light", slant)
    for panel in 0..panels.size {
      player.walk_to_panel(panel + 1)
      player.hold_torch_at(point(player.place, 0) + corner)
      for number, animal in cave.animals {
        if animal.panel != panel { continue }
        expect sample_of(cave, number).filter(spot => player.overlay_at(spot.at).a > 0) == []
      }
    }
  }
}

test "tracing one animal gives away nothing of the one that's tangled with it" {
  set_time_limit(120s)
  cave = Cave(1)
  var player = arrive(journal_with([1]))
  player.walk_to_panel(2)
  player.hold_torch_at(point(player.place, 0) + corner)
  traced = cave.animals[1].lines.flat_map(line => copy line)
  apart = sample_of(cave, 2).filter(spot => traced.all(at => distance(at, spot.at) > 8.0))
  expect sample_of(cave, 1).all(spot => player.overlay_at(spot.at).a > 0)
  expect apart.size > 10 and apart.filter(spot => player.overlay_at(spot.at).a > 0) == []
}

test "along the grooves, the rock's canvas has just what the light makes of the surface" {
  set_time_limit(120s)
  (player, cave, is_head_on) = (arrive(), Cave(1), each(true, false))
  player.tab.set_reduced_motion(true)
  if not is_head_on { player.tab.click("Hold the torch to one side") }
  wait(10s)
  points = sample_of(cave, 0).flat_map(
    spot => [-2.0, 0.0, 2.0].map(side => spot.at + spot.heading.perpendicular() * side).list()
  )
  expect player.shows_rock(cave.wall, points, is_head_on)
}
