// What a moving die leaves on the paper. Prints are read off the same poses that get drawn.
import ./die { Face, Grip, Side }
import ./physics
import ./pose { Pose, Vector }
import ./throw { Throw }

// A side lies flat once all four of its corners are this near the paper, which is a tilt of 3°.
const flat_within = 0.05

// It has left the paper once all of the die is this far above it.
const lifted_above = 0.25

// A place on the paper, in hundredths of the die's edge. Whole numbers leave no doubt about which
// side of a line it's on.
pub data Spot { x: Int, y: Int }

pub const spots_per_edge = 100.0

// Rounding can leave a center that's on a line a hair short of it, as 2.3 * 100.0 is short of 230.
const rounding_slack = 1e-9

// Whether a distance in edges is in this spot, which has its lower line and not its upper one.
spec fn is_in_spot(edges: F64, spot: Int) -> Bool {
  F64(spot) - 1e-8 <= edges * 100.0 < F64(spot) + 1.0 - 1e-10
}

pub fn spot_under(point: Vector) -> Spot {
  claim if point.x.abs() <= 100.0 { is_in_spot(point.x, result.x) }
  claim if point.y.abs() <= 100.0 { is_in_spot(point.y, result.y) }

  Spot {
    x: (point.x * spots_per_edge + rounding_slack).floor().to_int_clamped(),
    y: (point.y * spots_per_edge + rounding_slack).floor().to_int_clamped(),
  }
}

// The frame is the moment in the throw, and the angle is where the face's heading points, in
// degrees counterclockwise from the x axis.
pub data Print { face: Face, center: Spot, angle: Int, frame: Int }

// The side that points most nearly straight down.
pub fn side_down(pose: Pose) -> Side {
  claim every side: Side { not (pose.normal(side).z < pose.normal(result).z) }

  var lowest = Side.bottom
  for side in [Side.top, :near, :far, :left, :right] {
    if pose.normal(side).z < pose.normal(lowest).z { lowest = side }
  }

  lowest
}

// The claims give README.md's distances as numbers, so that a changed constant can't change them.
spec fn is_on_paper(pose: Pose, side: Side) -> Bool {
  pose.point_on(side, -0.5, -0.5).z <= 0.05
    and pose.point_on(side, 0.5, -0.5).z <= 0.05
    and pose.point_on(side, 0.5, 0.5).z <= 0.05
    and pose.point_on(side, -0.5, 0.5).z <= 0.05
}

fn lies_flat(pose: Pose) -> Bool {
  claim result == is_on_paper(pose, side_down(pose))

  pose.corners_of(side_down(pose)).all(corner => corner.z <= flat_within)
}

fn stays_on(pose: Pose, side: Side) -> Bool {
  claim result == (side_down(pose) == side and pose.clearance() <= 0.25)

  side_down(pose) == side and pose.clearance() <= lifted_above
}

// Whether a side slaps the paper in this frame. One that has already lain flat doesn't slap again
// by sliding or rocking. It has to leave the paper first.
fn is_slap(path: [Pose], frame: Int) -> Bool {
  require 0 <= frame < path.size

  spec side = side_down(path[frame])
  spec is_fresh = every before in 0..frame {
    not lies_flat(path[before])
      or any between in before..frame { not stays_on(path[between], side) }
  }

  claim result == (lies_flat(path[frame]) and is_fresh)

  if not lies_flat(path[frame]) { return false }
  for before in reverse 0..frame {
    if not stays_on(path[before], side_down(path[frame])) { return true }
    if lies_flat(path[before]) { return false }
  }

  true
}

fn print_at(pose: Pose, grip: Grip, frame: Int) -> Print {
  side = side_down(pose)
  face = grip.face(side)
  heading = pose.normal(grip.side_of(die.heading(face)))
  angle = heading.y.atan2(heading.x).to_degrees().round().to_int_clamped()
  Print { face, center: spot_under(pose.middle(side)), angle, frame }
}

// Whether the print shows a side that lay flat, with no other side lower, and is centered on it.
spec fn is_true_to(print: Print, pose: Pose, grip: Grip) -> Bool {
  side = grip.side_of(print.face)
  print.center == spot_under(pose.true_middle(side))
    and is_on_paper(pose, side)
    and (every other: Side { not (pose.normal(other).z < pose.normal(side).z) })
}

pub spec fn are_in_order(prints: [Print]) -> Bool {
  every later in 0..prints.size {
    every earlier in 0..later { prints[earlier].frame < prints[later].frame }
  }
}

pub fn prints_along(path: [Pose], grip: Grip) -> List<Print> {
  claim every print in result {
    0 <= print.frame < path.size and is_true_to(print, path[print.frame], grip)
  }

  // Each slap leaves one print, and nothing else leaves any.
  claim result.map(print => print.frame) == range_list(0, path.size).filter(at => is_slap(path, at))
  claim are_in_order(result)

  var prints = List<Print>()
  for frame, pose in path {
    if is_slap(path, frame) { prints.push(print_at(pose, grip, frame)) }
  }

  prints
}

pub fn prints_of(throw: Throw) -> List<Print> { prints_along(physics.path(throw), throw.grip) }

// The dot that a corner leaves. It's only for show, and counts for nothing.
pub data Speck { at: Spot, frame: Int }

pub fn specks_along(path: [Pose]) -> List<Speck> {
  var specks = List<Speck>()
  for frame in 1..path.size {
    if path[frame].clearance() >= 0.0 or lies_flat(path[frame]) { continue }
    earlier = path[frame - 1].corners()
    for i, corner in path[frame].corners() {
      if corner.z < 0.0 <= earlier[i].z { specks.push(Speck { at: spot_under(corner), frame }) }
    }
  }

  specks
}
