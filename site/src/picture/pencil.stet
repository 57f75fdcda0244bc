// Draws the pencil marks that help with a throw.
import browser
import ../ink { Print }
import ./camera { on_paper, over_table }
import ./marks
import ./shapes { Pen }

const graphite = "#6f6a62"

// Only the first face is given away. Working out the others is the game.
pub fn draw_forecast(pen: Pen, prints: [Print]) {
  for index, print in prints {
    plane = marks.plane_of(print)
    shapes.fill(pen, over_table, plane.rounded_square(0.9, 0.14), "rgb(255 255 255 / 0.35)")
    shapes.stroke(pen, graphite, 3.0, [10.0, 9.0])
    if index == 0 {
      for pip in plane.pips(print.face) {
        shapes.fill(pen, over_table, pip.disc(shapes.pip_radius), "rgb(111 106 98 / 0.35)")
        shapes.stroke(pen, graphite, 3.0)
      }
    }

    draw_center(pen, print)
  }
}

// The cross marks the point that decides which box a print is in.
fn draw_center(pen: Pen, print: Print) {
  plane = shapes.Plane.flat(on_paper(print.center))
  pen.begin_path()
  shapes.trace(pen, over_table, [plane.at(-0.08, 0.0), plane.at(0.08, 0.0)])
  shapes.trace(pen, over_table, [plane.at(0.0, -0.08), plane.at(0.0, 0.08)])
  shapes.stroke(pen, "#3d3933", 3.5)
}
