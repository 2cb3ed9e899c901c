import ./cave { Cave }
import ./geometry { distance }
import ./helpers { slab }
import ./light { picture }
import ./surface { Surface }

fn Explorer.settle(edit self) {
  for _ in 0..200 { @advance(0.05) }
}

test "she carries the flame with her as she walks" {
  var explorer = Explorer()
  explorer.reach_to(point(500, 100))
  explorer.walk_and_draw_flame_in(1700.0)
  explorer.settle()
  expect explorer.view_left() == 1000 and distance(explorer.light().at, point(1500, 100)) < 0.01
}

test "the wheel carries the flame along however far out she holds it" {
  var explorer = Explorer()
  explorer.reach_to(point(100, 100))
  explorer.carry_flame_by(900.0)
  explorer.settle()
  expect distance(explorer.light().at, point(1000, 100)) < 0.01
}

test "a flame that's held at the edge leads her to each end of the wall, in any window" {
  var explorer = Explorer()
  explorer.fit_view(each(0.8, 2.0, 2.37, 3.0))
  for (edge, panel) in [(4130.0, 3), (30.0, 0)] {
    explorer.reach_to(point(edge, 100))
    for _ in 0..200 {
      explorer.follow_flame()
      explorer.advance(0.05)
    }

    expect explorer.panel() == panel and distance(explorer.light().at, point(edge, 100)) < 0.01
  }
}

test "she walks no faster than her pace" {
  var explorer = Explorer()
  explorer.walk_and_draw_flame_in(3000.0)
  explorer.advance(0.1)
  expect explorer.now.place.is_near(810.0, 0.01)
}

test "the flame leans back while it trails behind her hand, and then stands up" {
  var explorer = Explorer()
  for (x, lean) in [(750.0, -0.25), (300.0, 0.5)] {
    explorer.reach_to(point(x, 250))
    expect explorer.flame_lean() == lean
    explorer.settle()
    expect explorer.flame_lean().is_near(0.0, 0.001)
  }
}

type Move = walk(i16) | wheel(i16) | carry | reach(i16, i16) | slant(i8) | resize(u8, u8) | pass(u8)

fn Explorer.make(edit self, move: Move) {
  match move {
    :walk(x) => @walk_and_draw_flame_in(F64(x))
    :wheel(cells) => @carry_flame_by(F64(cells))
    :carry => @follow_flame()
    :reach(x, y) => @reach_to(point(F64(x), F64(y)))
    :slant(tenths) => @set_slant(F64(tenths) / 10.0)
    :resize(width, height) => @fit_view(F64(width) / F64(height))
    :pass(hundredths) => @advance(F64(hundredths) / 100.0)
  }
}

test "the view stays on the wall, and the flame stays in view" (moves: List<Move>) {
  var explorer = Explorer()
  for move in moves {
    explorer.make(move)
    (left, light) = (explorer.view_left(), explorer.light())
    expect 0 <= left <= wall_width - explorer.view_width
    expect F64(left) < light.at.x < F64(left + explorer.view_width)
    expect 0.0 < light.at.y < F64(wall_height) and light.lift > 0.0
  }
}

test "in a wide view, the flame stays on the wall if she reaches back as she sets off" {
  var explorer = Explorer()
  for move in [Move.resize(1, 0), :walk(3098), :reach(-368, 0), :pass(13)] { explorer.make(move) }
  expect explorer.view_left() == 0 and explorer.light().at.x.is_near(30.0, 0.01)
}

test "she can get to every panel, whatever the screen's shape" (width: u8, height: u8) {
  var explorer = Explorer()
  explorer.fit_view(F64(width) / F64(height))
  for i, panel in panels {
    explorer.walk_and_draw_flame_in(panel.middle.x)
    expect explorer.panel() == i
  }
}

test "she stops at each panel, or on a narrow screen at its sides too" {
  var explorer = Explorer()
  expect explorer.next_stop(1.0) == 1600.0 and explorer.next_stop(-1.0) is none
  explorer.fit_view(0.8)
  expect explorer.next_stop(1.0) == 880.0 and explorer.next_stop(-1.0) == 520.0
}

// How much of the 500 by 420 cells round `middle` has a red level under 8.
fn percent_black(rock: Surface, light: Light, middle: Point) -> F64 {
  corner = rock.cell_at(middle - point(250, 210))
  pixels = picture(rock, light, u16(corner % rock.width), 500)
  reds = pixels[corner / rock.width * 2000..][..420 * 2000].chunks(4).list()
  F64(reds.count(pixel => pixel[0] < 8)) / 2100.0
}

type PanelIndex = Int where 0 <= it < panels.size
type Way = sheets(PanelIndex) | walk_on | walk_back

test "whatever she did before, the panel that she walks to is lit" (moves: List<Move>, way: Way) {
  set_time_limit(120s)
  var explorer = Explorer()
  for move in moves { explorer.make(move) }
  explorer.walk_and_draw_flame_in(match way {
    :sheets(panel) => panels[panel].middle.x
    :walk_on => explorer.next_stop(1.0) else return
    :walk_back => explorer.next_stop(-1.0) else return
  })

  explorer.settle()
  panel = panels[explorer.panel()]

  // A small slab stands for the panel, since a whole wall is slow to make.
  middle = point(251, 211)
  light = Light { ..explorer.light(), at: explorer.light().at - panel.middle + middle }
  expect percent_black(slab(502, 422, _ => 0.0), light, middle) <= 5.0
}

test "on real rock too, from any corner of the view that she left the flame in" {
  set_time_limit(120s)
  wall = Cave(each(1, 2, 3)).wall
  for aspect in [0.8, 1.2, 2.0, 3.0] {
    for corner in [point(0, 0), point(0, 720), point(4160, 0), point(4160, 720)] {
      var explorer = Explorer()
      explorer.fit_view(aspect)
      explorer.set_slant(1.0)
      explorer.reach_to(corner)
      for panel in panels {
        explorer.walk_and_draw_flame_in(panel.middle.x)
        explorer.settle()
        expect percent_black(wall, explorer.light(), panel.middle) <= 5.0
      }
    }
  }
}

test "at a panel, the flame stays where it is as the view widens" (panel: PanelIndex) {
  var explorer = Explorer()
  explorer.fit_view(0.8)
  explorer.reach_to(point(500, 100))
  explorer.walk_and_draw_flame_in(panels[panel].middle.x)
  explorer.settle()
  explorer.fit_view(3.0)
  explorer.settle()
  expect distance(explorer.light().at, point(panels[panel].middle.x - 200.0, 100)) < 0.01
}
