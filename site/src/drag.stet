// Setting up a throw by dragging on the table. Dragging the die slides it sideways, and dragging
// anywhere else draws an arrow, whose direction is the aim and whose length is the speed.
import ./physics
import ./picture/camera { Point, over_table }
import ./pose { Vector }
import ./throw { Dial, Throw }

// How near the die's center a press has to be to pick it up, in edges.
const reach = 1.1
const shortest_arrow = 1.5
const arrow_per_speed = 0.25

pub type Drag {
  pub readonly pointer: Int,
  pub readonly before: Throw,
  start: Point,
  pub readonly is_sliding: Bool,
}

pub fn Drag.new(pointer: Int, throw: Throw, start: Point) -> Drag {
  center = physics.in_hand(throw).center
  is_sliding = (over_table.project(center) - start).length() < reach * over_table.scale_at(center)
  Drag { pointer, before: throw, start, is_sliding }
}

pub fn Drag.follow(self, edit throw: Throw, pixel: Point) {
  if @is_sliding {
    edges = (pixel.x - @start.x) / over_table.scale_at(physics.in_hand(throw).center)
    throw.set(:place, @before.place + nearest(edges * 10.0))
    return
  }

  // A pointer that has left the canvas may be above the horizon, where there's no table.
  on_canvas = Point { x: pixel.x, y: max(0.0, pixel.y) }
  pull = over_table.point_at(on_canvas, 0.0) - below_hand(throw)
  throw.set(:aim, nearest(pull.x.atan2(pull.y).to_degrees()))
  throw.set(:speed, nearest((pull.length() - shortest_arrow) / arrow_per_speed))
}

pub fn Drag.undo(self, edit throw: Throw) {
  for dial in [Dial.place, :aim, :speed] { throw.set(dial, @before.setting(dial)) }
}

// The arrow's tail and its tip.
pub fn arrow(throw: Throw) -> (Vector, Vector) {
  length = shortest_arrow + arrow_per_speed * F64(throw.speed)
  (below_hand(throw), below_hand(throw) + physics.in_hand(throw).far * length)
}

fn below_hand(throw: Throw) -> Vector { Vector.of(physics.in_hand(throw).center.xy(), 0.0) }

fn nearest(number: F64) -> Int { number.round().to_int_clamped(-1000, 1000) }
