// Draws the die and its shadow.
import browser
import vectors { vec3 }
import ../die { Grip, Side }
import ../pose { Pose, Vector }
import ./camera { Camera }
import ./shapes { Pen, Plane }

const toward_lamp = vec3(-0.36, -0.26, 0.896)

// The body is drawn a little small, and then outlined with a thick round pen to soften its corners.
const body_size = 0.92

pub fn draw(pen: Pen, camera: Camera, pose: Pose, grip: Grip, ink: Str) {
  sides = Side.all.filter(side => pose.normal(side).dot(camera.eye - pose.middle(side)) > 0.0)
  scale = camera.scale_at(pose.center)
  for (color, width) in [("#2b2118", 0.125), ("#d9cbb0", 0.095)] {
    for side in sides {
      body = pose.corners_of(side).map(corner => pose.center.mix(corner, body_size))
      shapes.fill(pen, camera, body, color)
      shapes.stroke(pen, color, width * scale)
    }
  }

  for side in sides { draw_face(pen, camera, pose, grip, side, ink) }
}

pub fn plane_of(pose: Pose, grip: Grip, side: Side) -> Plane {
  heading = pose.normal(grip.side_of(die.heading(grip.face(side))))
  Plane(pose.center + pose.normal(side) * 0.49, heading, pose.normal(side))
}

fn draw_face(pen: Pen, camera: Camera, pose: Pose, grip: Grip, side: Side, ink: Str) {
  face = grip.face(side)
  normal = pose.normal(side)
  plane = plane_of(pose, grip, side)
  lightness = 82.0 + 17.0 * normal.dot(toward_lamp)
  shapes.fill(pen, camera, plane.rounded_square(0.92, 0.14), "hsl(42 52% {lightness}%)")
  for pip in plane.pips(face) {
    shapes.fill(pen, camera, pip.disc(shapes.pip_radius), ink)
    glint = pip.moved_to(pip.middle + (toward_lamp - normal * normal.dot(toward_lamp)) * 0.06)
    shapes.fill(pen, camera, glint.disc(0.022), "rgb(255 255 255 / 0.55)")
  }
}

// The shadow spreads and fades as the die rises.
pub fn draw_shadow(pen: Pen, camera: Camera, pose: Pose) {
  pen.begin_path()
  for side in Side.all.filter(side => pose.normal(side).dot(toward_lamp) > 0.0) {
    across = pose.corners_of(side)[1] - pose.corners_of(side)[0]
    square = Plane(pose.middle(side), across, pose.normal(side)).rounded_square(1.0, 0.0)
    shapes.trace(pen, camera, square.map(shadow_of))
  }

  height = max(0.0, pose.clearance())
  pen.save()
  pen.shadow_color = "black"
  pen.shadow_blur = 14.0 + 22.0 * height
  pen.fill_style = "rgb(20 14 8 / {0.2 / (1.0 + 0.3 * height)})"
  pen.fill()
  pen.restore()
}

fn shadow_of(point: Vector) -> Vector { point - toward_lamp * (point.z / toward_lamp.z) }
