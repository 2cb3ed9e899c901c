import random
import ./cave { Cave, panels, wall_height, wall_width }
import ./explorer { Explorer }
import ./geometry { Point, point }
import ./light { picture }
import ./rock { bare_rock }

// The light of an explorer who faces a panel on a narrow screen, which gives her the least reach.
fn light_at(panel: Int, offset: Point, slant: F64) -> Light {
  var explorer = Explorer()
  explorer.fit_view(0.6)
  explorer.reach_to(point(explorer.now.place, panels[panel].middle.y) + offset)
  explorer.walk_and_draw_flame_in(panels[panel].middle.x)
  explorer.set_slant(slant)
  for _ in 0..10 { explorer.advance(1.0) }
  explorer.light()
}

const offsets = [
  point(0, 0), point(-300, -250), point(300, -250), point(-300, 250), point(300, 250),
]

test "no groove shows head on, and nearly every one shows as a low torch is moved round" {
  set_time_limit(120s)
  cave = Cave(each(1..9))
  for number, animal in cave.animals {
    spots = cave.spots.filter(spot => spot.animal == number)
    head_on = offsets.map(offset => light_at(animal.panel, offset, slant: 0.0))
    slanting = offsets.map(offset => light_at(animal.panel, offset, slant: 1.0))
    expect not spots.any(spot => head_on.any(light => shows(cave.wall, light, spot)))
    seen = spots.count(spot => slanting.any(light => shows(cave.wall, light, spot)))
    expect seen * 100 >= spots.size * 97

    // No one light shows it all.
    expect slanting.all(light => spots.any(spot => not shows(cave.wall, light, spot)))
  }
}

const panel_width = 900

fn left_of(panel: Int) -> u16 {
  u16(panels[panel].middle.x.to_int_clamped() - panel_width / 2)
}

fn rock_under(cave: Cave) -> Surface {
  var rng = random.new(cave.number)
  bare_rock(wall_width, wall_height, edit rng)
}

test "head on, no pixel of a panel differs from bare rock's by more than 3 levels in 255" {
  set_time_limit(120s)
  cave = Cave(each(1, 2))
  rock = rock_under(cave)
  for panel in 0..panels.size {
    for offset in [point(0, 0), point(-300, -330), point(650, 330)] {
      light = Light { ..light_at(panel, offset, slant: 0.0), at: panels[panel].middle + offset }
      carved = picture(cave.wall, light, left_of(panel), panel_width)
      bare = picture(rock, light, left_of(panel), panel_width)
      var largest = 0
      for i, byte in carved { largest = max(largest, (Int(byte) - bare[i]).abs()) }
      expect largest <= 3
    }
  }
}

// How much redder one side of a groove is than the other, in a picture of a panel.
fn contrast_in(pixels: [u8], panel: Int, spot: Spot) -> Int {
  var total = 0
  for step in [-2.0, 0.0, 2.0] {
    for side in [-1, 1] {
      at = spot.at + spot.heading * step + spot.heading.perpendicular() * (1.8 * F64(side))
      (x, y) = (at.x.round().to_int_clamped() - left_of(panel), at.y.round().to_int_clamped())
      total += side * pixels[(y * panel_width + x) * 4]
    }
  }

  total.abs() / 3
}

test "what counts as showing is what stands out in the picture, and is seldom mere rock" {
  set_time_limit(120s)
  cave = Cave(each(1, 2))
  rock = rock_under(cave)
  for panel in 0..panels.size {
    light = light_at(panel, offsets[1 + panel], slant: 1.0)
    pixels = picture(cave.wall, light, left_of(panel), panel_width)
    spots = cave.spots.filter(spot => cave.animals[spot.animal].panel == panel)
    for spot in spots {
      contrast = contrast_in(pixels, panel, spot)
      expect if shows(cave.wall, light, spot) { contrast >= 12 } else { contrast <= 40 }
    }

    expect spots.count(spot => shows(rock, light, spot)) * 100 <= spots.size * 3
  }
}
