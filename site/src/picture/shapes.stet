// Flat shapes that lie anywhere in space, traced in perspective.
import browser
import math { pi, tau }
import vectors { vec3 }
import ../die { Face }
import ../pose { Vector }
import ./camera { Camera }

pub type Pen = CanvasRenderingContext2D

// A surface with a middle and two directions, such as a face of the die or its print.
pub data Plane { middle: Vector, ahead: Vector, left: Vector }

// The normal points out of the die, so the plane of a print, whose normal points into the paper,
// comes out as a mirror image, just as a real one does.
pub fn Plane.new(middle: Vector, ahead: Vector, normal: Vector) -> Plane {
  Plane { middle, ahead, left: normal.cross(ahead) }
}

pub fn Plane.flat(middle: Vector) -> Plane {
  Plane(middle, vec3(1.0, 0.0, 0.0), vec3(0.0, 0.0, 1.0))
}

pub fn Plane.at(self, ahead: F64, left: F64) -> Vector { @middle + @ahead * ahead + @left * left }

pub fn Plane.moved_to(self, middle: Vector) -> Plane { Plane { ..self, middle } }

pub fn Plane.disc(self, radius: F64) -> List<Vector> {
  List.filled_by(24, i => {
    angle = tau * F64(i) / 24.0
    @at(radius * angle.cos(), radius * angle.sin())
  })
}

pub fn Plane.rounded_square(self, edge: F64, rounding: F64) -> List<Vector> {
  inner = edge / 2.0 - rounding
  var points = List<Vector>()
  for quarter, (ahead, left) in [
    (inner, inner),
    (-inner, inner),
    (-inner, -inner),
    (inner, -inner),
  ] {
    for step in 0..=4 {
      angle = (F64(quarter) + F64(step) / 4.0) * pi / 2.0
      points.push(@at(ahead + rounding * angle.cos(), left + rounding * angle.sin()))
    }
  }

  points
}

pub const pip_radius = 0.098
const pip_spacing = 0.245

// A plane at the middle of each of the face's pips.
pub fn Plane.pips(self, face: Face) -> List<Plane> {
  die.pips(face).map(((ahead, left)) => {
    @moved_to(@at(F64(ahead) * pip_spacing, F64(left) * pip_spacing))
  })
}

// Adds a line through the points to the pen's path.
pub fn trace(pen: Pen, camera: Camera, points: [Vector]) {
  for i, point in points {
    pixel = camera.project(point)
    if i == 0 { pen.move_to(pixel.x, pixel.y) } else { pen.line_to(pixel.x, pixel.y) }
  }
}

pub fn outline(pen: Pen, camera: Camera, points: [Vector]) {
  pen.begin_path()
  trace(pen, camera, points)
  pen.close_path()
}

pub fn fill(pen: Pen, camera: Camera, points: [Vector], color: Str) {
  outline(pen, camera, points)
  pen.fill_style = color
  pen.fill()
}

pub fn stroke(pen: Pen, color: Str, width: F64, dashes: [F64] = []) {
  pen.stroke_style = color
  pen.line_width = width
  pen.line_join = :round
  pen.line_cap = :round
  pen.set_line_dash(dashes)
  pen.stroke()
}

pub table Lettering | size: F64 | style: Str | color: Str {
  target            | 1.1       | "bold"     | "rgb(74 61 44 / 0.2)"
  note              | 0.5       | "italic"   | "#6f6a62"
  corner            | 0.5       | "bold"     | "rgb(74 61 44 / 0.55)"
  mark              | 0.52      | "bold"     | "#b3410a"
}

// Writes on the paper, centered on a point.
pub fn write(pen: Pen, camera: Camera, text: Str, middle: Vector, lettering: Lettering) {
  size = lettering.size
  origin = camera.project(middle)
  across = camera.project(middle + vec3(size / 100.0, 0.0, 0.0)) - origin
  down = camera.project(middle - vec3(0.0, size / 100.0, 0.0)) - origin
  pen.set_transform(across.x, across.y, down.x, down.y, origin.x, origin.y)
  pen.font = "{lettering.style} 100px 'Iowan Old Style', Palatino, 'Palatino Linotype', serif"
  pen.text_align = :center
  pen.fill_style = lettering.color
  pen.fill_text(text, 0, 34)
  pen.reset_transform()
}
