import ./fitting { fit, free_poses, probes_of }
import ./geometry { distance_to_segment }

const largest = Figure { kind: :horse, size: largest_size }

fn distance_to_animal(at: Point, animal: Animal) -> F64 {
  var nearest = F64.infinity()
  for line in animal.lines {
    for i in 1..line.size {
      nearest = min(nearest, distance_to_segment(at, line[i - 1], line[i]))
    }
  }

  nearest
}

test "a cave has every kind of animal, and no panel has a kind twice" (seed: Int) {
  var rng = random.new(seed)
  kinds = choose_kinds(edit rng)
  expect kinds.map(panel => Set.of(panel).size) == [1, 2, 3, 4]
  expect Kind.all.all(kind => kinds.any(panel => panel.has(kind)))
}

test "a panel has room for its last animal, wherever the others went" (picks: [u16; 3]) {
  for count, panel in panels {
    var older = List<Pose>()
    for pick in picks[..count] {
      poses = free_poses(panel, largest, older)
      older.push(poses[pick % poses.size])
    }

    expect free_poses(panel, largest, older).size > 0
  }
}

test "no pose takes an animal off the wall" {
  points = Kind.all.flat_map(kind => sketch_of(kind).lines.flat_map(line => copy line))
  for pose in free_poses(panels[0], largest, []).filter(pose => pose.center.x == 700.0) {
    expect points.all(at => 30.0 < pose.place(at).y < F64(wall_height) - 30.0)
  }
}

test "each animal lies where the bare rock fits it best" {
  set_time_limit(120s)
  cave = Cave(each(1, 2))
  rock = uncarved(cave.number)
  for i, animal in cave.animals {
    probes = probes_of(sketch_of(animal.kind))
    older = cave.animals[..i].filter(other => other.panel == animal.panel).map(other => other.pose)
    fits = free_poses(panels[animal.panel], animal.pose.figure, older)
      .map(pose => fit(rock, probes, pose))
    expect fits.max() == fit(rock, probes, animal.pose) and fit(rock, probes, animal.pose) > 0
  }
}

test "the wall differs from bare rock only by being lower along animals' lines" {
  set_time_limit(120s)
  cave = Cave(1)
  rock = uncarved(cave.number)
  expect cave.wall.tones == rock.tones and cave.wall.stains == rock.stains
  expect cave.spots.all(spot => cave.wall.height_at(spot.at) < rock.height_at(spot.at))
  for cell in 0..rock.heights.size by 53 {
    if cave.wall.heights[cell] == rock.heights[cell] { continue }
    at = point(F64(cell % wall_width), F64(cell / wall_width))
    expect cave.animals.any(animal => distance_to_animal(at, animal) < flint.half_width)
  }
}

test "an animal's line is missing just where a newer animal's crosses it" {
  set_time_limit(120s)
  cave = Cave(1)
  kept = Set.of(cave.spots.map(spot => (spot.animal, spot.line, spot.index)))
  var lost = 0
  for i, animal in cave.animals {
    newer = cave.animals[i + 1..].filter(other => other.panel == animal.panel)
    for line, points in animal.lines {
      for index, at in points {
        gap = newer.map(other => distance_to_animal(at, other)).min() else F64.infinity()
        if kept.has((i, line, index)) {
          expect gap > 2.0
        } else {
          expect gap < 4.0
          lost += 1
        }
      }
    }
  }

  expect lost > 50
}
