import ./cave { Cave, panels }
import ./explorer { Explorer }
import ./geometry { Point, point }

// The light of an explorer who faces a panel on a narrow screen, which gives her the least reach.
fn light_at(panel: Int, offset: Point, slant: F64) -> Light {
  var explorer = Explorer()
  explorer.fit_view(0.6)
  explorer.reach_to(point(explorer.now.place, panels[panel].middle.y) + offset)
  explorer.walk_to(panels[panel].middle.x)
  explorer.set_slant(slant)
  for _ in 0..10 { explorer.advance(1.0) }
  explorer.light()
}

const offsets = [
  point(0, 0), point(-300, -250), point(300, -250), point(-300, 250), point(300, 250),
]

test "no groove shows head on, and nearly every one shows as a low torch is moved round" {
  set_time_limit(120s)
  cave = Cave(each(1..9))
  for number, animal in cave.animals {
    spots = cave.spots.filter(spot => spot.animal == number)
    head_on = offsets.map(offset => light_at(animal.panel, offset, slant: 0.0))
    slanting = offsets.map(offset => light_at(animal.panel, offset, slant: 1.0))
    expect not spots.any(spot => head_on.any(light => shows(cave.wall, light, spot)))
    seen = spots.count(spot => slanting.any(light => shows(cave.wall, light, spot)))
    expect seen * 100 >= spots.size * 97

    // No one light shows it all.
    expect slanting.all(light => spots.any(spot => not shows(cave.wall, light, spot)))
  }
}
