// Where a cube is, and which way it faces. Its edge is the unit of length. The paper is at z = 0,
// x runs to the player's right, and y runs away from them.
import vectors { vec3 }
import extra/space { Quat }
import ./die { Grip, Side }

pub type Vector = vectors.Vec3<F64>

// The three directions are where the sides of those names now point.
pub data Pose { center: Vector, right: Vector, far: Vector, top: Vector }

pub fn Pose.new(center: Vector, rotation: Quat<F64>) -> Pose {
  axes = space.Mat3.from_quat(rotation)
  Pose { center, right: axes.x, far: axes.y, top: axes.z }
}

pub const upright = Pose(vec3(0.0, 0.0, 0.0), Quat.identity())

pub fn Pose.normal(self, side: Side) -> Vector {
  match side {
    :right => @right
    :far => @far
    :top => @top
    :left => -@right
    :near => -@far
    :bottom => -@top
  }
}

// The shape of a unit cube, which the functions below are proved to follow.
pub spec fn Pose.true_middle(self, side: Side) -> Vector {
  match side {
    :right => @center + @right * 0.5
    :left => @center + @right * -0.5
    :far => @center + @far * 0.5
    :near => @center + @far * -0.5
    :top => @center + @top * 0.5
    :bottom => @center + @top * -0.5
  }
}

// The point on a side that's so many edges from its middle, along the other two axes.
pub spec fn Pose.point_on(self, side: Side, across: F64, along: F64) -> Vector {
  match side {
    :left | :right => @true_middle(side) + @far * across + @top * along
    :near | :far => @true_middle(side) + @right * across + @top * along
    :top | :bottom => @true_middle(side) + @right * across + @far * along
  }
}

// Rounding doesn't depend on where the minus sign is.
proof fn half_back(axis: Vector) {
  claim identical(-axis * 0.5, axis * -0.5)
  claim every point: Vector { identical(point - axis * 0.5, point + axis * -0.5) }
}

pub fn Pose.middle(self, side: Side) -> Vector {
  claim identical(result, @true_middle(side))

  proof half_back(@right)
  proof half_back(@far)
  proof half_back(@top)
  @center + @normal(side) * 0.5
}

// The four corners of one side, in order around it.
pub fn Pose.corners_of(self, side: Side) -> [Vector; 4] {
  claim identical(result[0], @point_on(side, -0.5, -0.5))
  claim identical(result[1], @point_on(side, 0.5, -0.5))
  claim identical(result[2], @point_on(side, 0.5, 0.5))
  claim identical(result[3], @point_on(side, -0.5, 0.5))

  proof half_back(@right)
  proof half_back(@far)
  proof half_back(@top)
  (across, along) = match side {
    :top | :bottom => (@right * 0.5, @far * 0.5)
    :near | :far => (@right * 0.5, @top * 0.5)
    :left | :right => (@far * 0.5, @top * 0.5)
  }

  middle = @middle(side)
  [
    middle - across - along,
    middle + across - along,
    middle + across + along,
    middle - across + along,
  ]
}

pub fn Pose.corners(self) -> List<Vector> { @corners_of(:bottom)[..] + @corners_of(:top) }

// Which way along an axis is downhill.
spec fn downhill(axis: Vector) -> F64 {
  if axis.z < 0.0 { 0.5 } else { -0.5 }
}

// How far the lowest corner is above the paper.
pub fn Pose.clearance(self) -> F64 {
  spec lowest =
    @point_on(if @top.z < 0.0 { :top } else { :bottom }, downhill(@right), downhill(@far))

  // The sums round differently, so this is only for heights of a sane size.
  claim if @center.z.abs() <= 1000.0
      and @right.z.abs() <= 2.0
      and @far.z.abs() <= 2.0
      and @top.z.abs() <= 2.0 {
    (result - lowest.z).abs() <= 1e-10
  }

  @center.z - (@right.z.abs() + @far.z.abs() + @top.z.abs()) / 2.0
}

// The pose in which a die that's held the new way looks just as this one does, held the old way.
pub fn Pose.regripped(self, from: Grip, to: Grip) -> Pose {
  Pose {
    center: @center,
    right: @normal(from.side_of(to.face(:right))),
    far: @normal(from.side_of(to.face(:far))),
    top: @normal(from.side_of(to.face(:top))),
  }
}

// Takes this pose as being measured from the holder's center and along its axes.
pub fn Pose.carried_by(self, holder: Pose) -> Pose {
  rotation = holder.rotation()
  Pose(holder.center + rotation.rotate(@center), rotation.times(@rotation()))
}

// The pose that's this fraction of the way to another, turning the shorter way.
pub fn Pose.toward(self, other: Pose, fraction: F64) -> Pose {
  Pose(@center.mix(other.center, fraction), @rotation().slerp(other.rotation(), fraction))
}

fn Pose.rotation(self) -> Quat<F64> {
  Quat.from_mat3(space.Mat3 { x: @right, y: @far, z: @top }) else panic("a pose is never skewed")
}
