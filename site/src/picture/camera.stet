// Perspective, from the table to a canvas and back.
import vectors { vec2, vec3 }
import ../ink { Spot }
import ../pose { Vector }

pub type Point = vectors.Vec2<F64>

pub type Camera {
  pub readonly eye: Vector,
  right: Vector,
  up: Vector,
  forward: Vector,
  zoom: F64,
  // Where on the canvas the thing that it looks at appears.
  middle: Point,
}

pub fn Camera.new(eye: Vector, subject: Vector, zoom: F64, middle: Point) -> Camera {
  forward = (subject - eye).normalize_or_zero()
  right = forward.cross(vec3(0.0, 0.0, 1.0)).normalize_or_zero()
  Camera { eye, right, up: right.cross(forward), forward, zoom, middle }
}

// How many pixels long the die's edge looks at this point.
pub fn Camera.scale_at(self, point: Vector) -> F64 { @zoom / (point - @eye).dot(@forward) }

pub fn Camera.project(self, point: Vector) -> Point {
  sight = point - @eye
  @middle + vec2(sight.dot(@right), -sight.dot(@up)) * @scale_at(point)
}

// The point at this height that appears at a pixel. The pixel has to be below the horizon.
pub fn Camera.point_at(self, pixel: Point, z: F64) -> Vector {
  offset = (pixel - @middle) / @zoom
  sight = @forward + @right * offset.x - @up * offset.y
  @eye + sight * ((z - @eye.z) / sight.z)
}

pub fn on_paper(spot: Spot) -> Vector { vec3(F64(spot.x), F64(spot.y), 0.0) / ink.spots_per_edge }

// The canvas has about twice the pixels that it's shown at, which keeps it sharp.
pub const width = 1700
pub const height = 1340

pub const over_table =
  Camera(vec3(0.0, -12.5, 24.0), vec3(0.0, 4.0, 0.0), 3500.0, vec2(850.0, 705.0))

pub const close_up_size = 300
pub const close_up = Camera(vec3(2.2, -5.0, 4.2), vec3(0.0, 0.0, 0.0), 1180.0, vec2(150.0, 146.0))
