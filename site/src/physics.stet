// The flight of a rigid cube with a mass of 1, from the hand until it lies still. The paper pushes
// back on each corner that presses into it, and every bounce and roll comes from that.
//
// The cube has no numbers here, so how the die is held can't change where it goes.
import vectors { vec3 }
import extra/space { Quat }
import ./die { Grip }
import ./pose { Pose, Vector }
import ./throw { Throw }

pub const frames_per_second = 240
const steps_per_frame = 10
const step_seconds = 1.0 / F64(frames_per_second * steps_per_frame)

// No throw lasts this long. The limit only makes it plain that the loop ends.
const frame_limit = 10 * frames_per_second

const hand_y = -1.2
const hand_height = 1.8
const upward_toss = 2.6
const gravity = 100.0

// A solid cube has an inertia of 1/6, and stops dead at its first slap. This one is far harder to
// stop turning, so that a throw leaves a trail.
const inertia = 3.0

const paper_stiffness = 50_000.0
const paper_damping = 130.0
const friction = 1.2

// Friction fades out as a corner stops slipping, since a force that flipped at zero would chatter.
const steepest_friction = 380.0

// Wet ink is tacky. Within this distance of the paper, it steadies the die.
const tack_reach = 0.08
const wobble_drag = 52.0
const swivel_drag = 2.6
const leveling = 330.0
const rocking_drag = 26.0

// The center has to rise to 0.707 for the die to get over an edge.
const energy_to_roll = 0.68 * gravity

type Body { center: Vector, rotation: Quat<F64>, velocity: Vector, spin: Vector }

// Returns the die's pose in every frame, from its release until it's at rest.
pub fn path(throw: Throw) -> List<Pose> {
  var body = released(throw)
  var poses: List<Pose> = [body.pose()]
  while not body.is_at_rest() and poses.size < frame_limit {
    for _ in 0..steps_per_frame { body.step() }
    poses.push(body.pose())
  }

  poses
}

pub proof fn the_grip_never_changes_the_path(throw: Throw, grip: Grip) {
  claim identical(path(Throw { ..throw, grip }), path(throw))
}

pub fn in_hand(throw: Throw) -> Pose { released(throw).pose() }

fn released(throw: Throw) -> Body {
  rotation = Quat.from_rotation_vector(vec3(0.0, 0.0, -F64(throw.aim).to_radians()))
  Body {
    center: vec3(F64(throw.place) / 10.0, hand_y, hand_height),
    rotation,
    velocity: rotation.rotate(vec3(0.0, 6.0 + 0.6 * F64(throw.speed), upward_toss)),
    spin: rotation.rotate(vec3(-0.55 * F64(throw.tumble), 0.0, -0.38 * F64(throw.twist))),
  }
}

fn Body.pose(self) -> Pose { Pose(@center, @rotation) }

fn Body.energy(self) -> F64 {
  (@velocity.length_squared() + inertia * @spin.length_squared()) / 2.0 + gravity * @center.z
}

// A die that's balanced on an edge is slow too, but its center is higher.
fn Body.is_at_rest(self) -> Bool {
  @center.z < 0.502 and @velocity.length() < 0.1 and @spin.length() < 0.1
}

fn Body.step(edit self) {
  pose = @pose()
  var force = vec3(0.0, 0.0, -gravity), torque = vec3(0.0, 0.0, 0.0)
  if pose.clearance() < tack_reach {
    torque = @tack(pose)
    for corner in pose.corners() {
      if corner.z >= 0.0 { continue }
      arm = corner - @center
      push = paper_force(-corner.z, @velocity + @spin.cross(arm))
      force += push
      torque += arm.cross(push)
    }
  }

  @velocity += force * step_seconds
  @spin += torque * (step_seconds / inertia)
  @center += @velocity * step_seconds
  @rotation = Quat.from_rotation_vector(@spin * step_seconds).times(@rotation)
}

// The force on a corner that has sunk this deep, and is moving at this velocity.
fn paper_force(depth: F64, velocity: Vector) -> Vector {
  support = max(0.0, paper_stiffness * depth - paper_damping * velocity.z)
  slip = max(velocity.xy().length(), 1e-9)
  drag = min(steepest_friction, friction * support / slip)
  vec3(-velocity.x * drag, -velocity.y * drag, support)
}

// The ink's torque. It soaks up wobble and levels the axle that the die is turning on, so that a
// die which lands on a corner goes on to roll over its edges.
fn Body.tack(self, pose: Pose) -> Vector {
  axle = axle_of(pose, @spin)
  wobble = @spin - axle * axle.dot(@spin)
  var torque = -wobble * wobble_drag - vec3(0.0, 0.0, @spin.z * swivel_drag)
  if axle.z.abs() < 0.7 { torque -= axle.cross(vec3(0.0, 0.0, axle.z)) * leveling }
  if @energy() < energy_to_roll { torque -= @spin * rocking_drag }
  torque
}

// Whichever of the cube's three axes is nearest to its spin.
fn axle_of(pose: Pose, spin: Vector) -> Vector {
  var axle = pose.right
  for axis in [pose.far, pose.top] {
    if axis.dot(spin).abs() > axle.dot(spin).abs() { axle = axis }
  }

  axle
}
