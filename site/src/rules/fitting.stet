// Finds where the rock best fits an animal's back and shoulder.
import math { tau }
import ./bestiary { Kind, Sketch, sketch_of }
import ./geometry { Point, heading_at, point }
import ./surface { Surface }

// An animal that's yet to be placed. Its size is in cells for each of the sketch's units, across
// and down, so that one horse can be stockier than another.
pub data Figure { kind: Kind, size: Point }

// One way to lay a figure on the wall. The tilt is an angle's cosine and sine.
pub data Pose {
  figure: Figure,
  center: Point,
  tilt: Point = point(1, 0),
  faces_right: Bool = false,
}

pub fn Pose.place(self, at: Point) -> Point {
  @center + (point(if @faces_right { -at.x } else { at.x }, at.y) * @figure.size).rotate(@tilt)
}

// A part of the wall where animals gather. Their centers lie on a grid, which reaches this many
// steps to each side of the middle, and this many up and down.
pub data Panel { middle: Point, steps_across: Int, steps_down: Int }

const grid_step = 15.0
const tilts = [-0.14, -0.07, 0.0, 0.07, 0.14].map(angle => point(angle.cos(), angle.sin()))

// Without some room of its own, each animal would go to the same bulge, and its back would wipe out
// the one before.
const elbow_room = point(145, 70)

// Every way to put an animal on a panel, apart from those that put its back on an older one's.
pub fn free_poses(panel: Panel, figure: Figure, older: [Pose]) -> List<Pose> {
  claim every pose in result { identical(pose.figure, figure) }

  var poses = List<Pose>()
  for row in -panel.steps_down..=panel.steps_down {
    for column in -panel.steps_across..=panel.steps_across {
      center = panel.middle + point(F64(column), F64(row)) * grid_step
      back = figure.middle_of_back(center)
      if not older.any(pose => pose.crowds(back)) { poses.append(poses_at(center, figure)) }
    }
  }

  poses
}

fn Figure.middle_of_back(self, center: Point) -> Point {
  center - point(0, @kind.back_height * @size.y)
}

fn Pose.crowds(self, back: Point) -> Bool {
  ((@figure.middle_of_back(@center) - back) / elbow_room).length() < 1.0
}

fn poses_at(center: Point, figure: Figure) -> List<Pose> {
  var poses = List<Pose>()
  for tilt in tilts {
    for faces_right in [false, true] { poses.push(Pose { figure, center, tilt, faces_right }) }
  }

  poses
}

// Two points of a sketch. On a living animal, the first would stand out further than the second.
pub data Probe { high: Point, low: Point }

const probes_per_part = 12

// The shoulder is compared with a ring of rock this far from it, in the sketch's units.
pub const shoulder_radius = 15.0

// The body stands out from the air above the back, and the shoulder from all that's round it.
pub fn probes_of(sketch: Sketch) -> List<Probe> {
  var probes = List<Probe>()
  for i in 0..probes_per_part {
    index = (2 * i + 1) * sketch.back.size / (2 * probes_per_part)
    heading = heading_at(sketch.back, index)
    inward = point(-heading.y, heading.x) * 6.0
    probes.push(Probe { high: sketch.back[index] + inward, low: sketch.back[index] - inward })

    angle = tau * F64(i) / F64(probes_per_part)
    outward = point(angle.cos(), angle.sin()) * shoulder_radius
    probes.push(Probe { high: sketch.shoulder, low: sketch.shoulder + outward })
  }

  probes
}

// How far the rock stands out where the animal would. More is better.
pub fn fit(rock: Surface, probes: [Probe], pose: Pose) -> Int {
  probes.sum(probe => {
    Int(rock.height_at(pose.place(probe.high))) - rock.height_at(pose.place(probe.low))
  })
}

// The position in `poses` of the one that fits best. Of several that tie, it's the first.
pub fn best_fit(rock: Surface, probes: [Probe], poses: [Pose]) -> Int {
  require poses.size > 0
  claim 0 <= result < poses.size
  claim every pose in poses { fit(rock, probes, pose) <= fit(rock, probes, poses[result]) }

  fits = poses.map(pose => fit(rock, probes, pose))
  var best = 0
  for i in 0..fits.size {
    if fits[i] > fits[best] { best = i }
  }

  best
}

// Places a panel's animals one after another, oldest first.
pub fn arrange(rock: Surface, panel: Panel, figures: [Figure]) -> List<Pose> {
  claim result.size == figures.size
  claim every i, figure in figures { identical(result[i].figure, figure) }
  claim is_arranged(rock, panel, result)

  var placed = List<Pose>()
  for figure in figures {
    poses = free_poses(panel, figure, placed)
    placed.push(poses[best_fit(rock, probes_of(sketch_of(figure.kind)), poses)])
  }

  placed
}

// Each pose is one of those that the older ones left open, and none of the others fits better.
pub spec fn is_arranged(rock: Surface, panel: Panel, poses: [Pose]) -> Bool {
  every i, pose in poses {
    is_best(rock, pose.figure.kind, free_poses(panel, pose.figure, poses[..i]), pose)
  }
}

spec fn is_best(rock: Surface, kind: Kind, choices: [Pose], chosen: Pose) -> Bool {
  probes = probes_of(sketch_of(kind))
  (any pose in choices { identical(pose, chosen) })
    and every pose in choices { fit(rock, probes, pose) <= fit(rock, probes, chosen) }
}
