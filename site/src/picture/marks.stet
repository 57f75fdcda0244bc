// Draws what the die leaves on the paper.
import browser
import math { tau }
import random
import vectors { vec3 }
import ../ink { Print, Speck }
import ./camera { on_paper, over_table }
import ./shapes { Pen, Plane }

// Each throw on a sheet has its own ink, so that crossing trails can be told apart.
pub table ink_color(throw_index: Int) -> Str {
  0    => "#2338a8"
  1    => "#a8236b"
  2    => "#0d6f7a"
  3    => "#6233ad"
  else => "#26262e"
}

pub fn plane_of(print: Print) -> Plane {
  angle = F64(print.angle).to_radians()
  Plane(on_paper(print.center), vec3(angle.cos(), angle.sin(), 0.0), vec3(0.0, 0.0, -1.0))
}

// A print that's in no box is fainter, which shows at a glance what has counted.
pub fn draw_print(pen: Pen, print: Print, ink: Str, is_counted: Bool) {
  // The blots are seeded by the print, so identical prints even blot alike.
  var blots = random.stream(print.center.x, print.center.y)
  plane = plane_of(print)
  strength = if is_counted { 1.0 } else { 0.5 }
  pen.global_alpha = 0.1 * strength
  shapes.fill(pen, over_table, plane.rounded_square(0.9, 0.14), ink)
  pen.global_alpha = 0.7 * strength
  shapes.stroke(
    pen,
    ink,
    4.0,
    List.filled_by(8, i => blots.float() * (if i % 2 == 0 { 110.0 } else { 14.0 })),
  )
  pen.global_alpha = 0.95 * strength
  for pip in plane.pips(print.face) {
    ragged =
      pip.disc(shapes.pip_radius).map(point => pip.middle.mix(point, 0.96 + 0.16 * blots.float()))
    shapes.fill(pen, over_table, ragged, ink)
  }

  for _ in 0..5 { draw_splash(pen, plane, ink, edit blots) }
  pen.global_alpha = 1.0
}

fn draw_splash(pen: Pen, plane: Plane, ink: Str, edit blots: random.Rng) {
  angle = tau * blots.float()
  distance = 0.58 + 0.2 * blots.float()
  drop = plane.moved_to(plane.at(distance * angle.cos(), distance * angle.sin()))
  shapes.fill(pen, over_table, drop.disc(0.008 + 0.012 * blots.float()), ink)
}

pub fn draw_speck(pen: Pen, speck: Speck, ink: Str) {
  pen.global_alpha = 0.55
  shapes.fill(pen, over_table, Plane.flat(on_paper(speck.at)).disc(0.03), ink)
  pen.global_alpha = 1.0
}
