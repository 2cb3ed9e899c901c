import ./bestiary { Kind, sketch_of }
import ./geometry { distance, ease }
import ./helpers { slab }

const panel = Panel { middle: point(400, 300), steps_across: 6, steps_down: 4 }
const figure = Figure { kind: :horse, size: point(4.6, 4.6) }

fn best_pose(rock: Surface, sketch: Sketch, older: [Pose] = []) -> Pose {
  poses = free_poses(panel, figure, older)
  poses[best_fit(rock, probes_of(sketch), poses)]
}

test "a shoulder goes on the only boss in a flat wall" {
  sketch = sketch_of(Kind.all[each(0..Kind.all.size)])
  boss = point(370, 280)
  rock = slab(800, 600, at => 10.0 * ease(35, 0, distance(at, boss)))
  expect distance(best_pose(rock, sketch).place(sketch.shoulder), boss) < 8.0
}

test "a back goes along a ledge of its own shape, whichever way that faces" {
  sketch = sketch_of(each(:horse, :bison))
  hidden = Pose { figure, center: point(445, 270), faces_right: each(false, true) }
  ledge = sketch.back.map(at => hidden.place(at))
  edge = List.filled_by(800, x => ledge.min_by(at => (at.x - F64(x)).abs())?.y else 0.0)
  rock = slab(800, 600, at => 10.0 * ease(-30, 30, at.y - edge[at.x.to_int_clamped()]))

  found = best_pose(rock, sketch)
  expect found.faces_right == hidden.faces_right and distance(found.center, hidden.center) < 25.0
}

test "a newer animal doesn't take an older one's very place" {
  sketch = sketch_of(:horse)
  rock = slab(800, 600, at => 10.0 * ease(90, 0, distance(at, point(300, 260))))
  older = best_pose(rock, sketch)
  expect distance(best_pose(rock, sketch, [older]).center, older.center) >= 70.0
}

test "an empty panel offers each place in five tilts and both directions" {
  expect free_poses(panel, figure, []).size == 13 * 9 * 5 * 2
}

test "on a flat wall, where every pose ties, the first is taken" {
  expect best_pose(slab(800, 600, _ => 0.0), sketch_of(:stag)) == free_poses(panel, figure, [])[0]
}

test "a low back can't be laid along a high one, though their centers are then far apart" {
  mare = Pose { figure: Figure { ..figure, kind: :grazing_horse }, center: point(400, 330) }
  centers = free_poses(panel, Figure { ..figure, kind: :stag }, [mare]).map(pose => pose.center)
  expect not centers.has(point(400, 240)) and centers.has(point(400, 330))
}

test "the open poses are the whole grid, but for an oval round each older back" (
  others: [(Kind, i8, i8); 2],
  kind: Kind,
) {
  older = others.map(((its_kind, x, y)) => {
    Pose {
      figure: Figure { ..figure, kind: its_kind },
      center: panel.middle + point(F64(x), F64(y)),
    }
  })

  newer = Figure { kind, size: point(4.0, 5.0) }
  var expected = List<Pose>()
  for y in 240..=360 by 15 {
    for x in 310..=490 by 15 {
      is_crowded = older.any(pose => {
        across = pose.center.x - F64(x)
        down =
          (pose.center.y - 4.6 * pose.figure.kind.back_height) - (F64(y) - 5.0 * kind.back_height)
        (across / 145.0).powi(2) + (down / 70.0).powi(2) < 1.0
      })

      if is_crowded { continue }
      for angle in [-0.14, -0.07, 0.0, 0.07, 0.14] {
        pose = Pose {
          figure: newer,
          center: point(F64(x), F64(y)),
          tilt: point(angle.cos(), angle.sin()),
        }

        expected.extend([pose, Pose { ..pose, faces_right: true }])
      }
    }
  }

  expect free_poses(panel, newer, older) == expected
}

test "a pose mirrors and stretches a sketch, then tilts it, and then moves it" {
  pose = Pose {
    figure: Figure { kind: :stag, size: point(2, 3) },
    center: point(100, 200),
    tilt: point(0, 1),
  }

  expect pose.place(point(10, 1)) == point(97, 220)
  expect Pose { ..pose, faces_right: true }.place(point(10, 1)) == point(97, 180)
}

test "a kind's back height is near that of its sketch's back, where that crosses the middle" (
  kind: Kind,
) {
  middle = sketch_of(kind).back.min_by(at => at.x.abs()) else panic("a back has points")
  expect (-middle.y).is_near(kind.back_height, 4.0)
}
