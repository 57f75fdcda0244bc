// Draws the pencil marks that help with a throw.
import browser
import vectors { vec3 }
import ../ink { Print }
import ../pose { Pose, Vector }
import ../sheet { Sheet }
import ../words
import ./camera { on_paper, over_table }
import ./letters { Letter }
import ./marks
import ./shapes { Pen }

const graphite = "#6f6a62"
const dark_graphite = "#3d3933"

// The next throw's path and prints, and the arrow that's being dragged to aim it.
pub data Forecast {
  path: List<Pose> = [],
  prints: List<Print> = [],
  arrow: (Vector, Vector)? = none,
}

pub fn draw(pen: Pen, forecast: Forecast, sheet: Sheet) {
  if forecast.arrow is some((tail, tip)) { draw_arrow(pen, tail, tip) }
  if forecast.prints.first() is some(first) { draw_flight(pen, forecast.path[..first.frame]) }
  draw_landings(pen, forecast.prints)
  in_hand = forecast.path.first() else return
  draw_letters(pen, letters.place(forecast.prints, sheet, letters.spot_behind(in_hand.center)))
}

fn draw_arrow(pen: Pen, tail: Vector, tip: Vector) {
  head = shapes.Plane(tip, (tip - tail).normalize_or_zero(), vec3(0.0, 0.0, 1.0))
  points = [
    tail,
    head.at(-0.6, 0.2),
    head.at(-0.6, 0.42),
    tip,
    head.at(-0.6, -0.42),
    head.at(-0.6, -0.2),
  ]
  shapes.fill(pen, over_table, points, "rgb(233 170 50 / 0.55)")
}

// The line runs along the paper, below the die's center.
fn draw_flight(pen: Pen, path: [Pose]) {
  pen.begin_path()
  shapes.trace(pen, over_table, path.map(pose => Vector.of(pose.center.xy(), 0.0)))
  shapes.stroke(pen, "rgb(111 106 98 / 0.6)", 5.0, [0.0, 18.0])
}

// Only the first face is given away. Working out the others is the game.
fn draw_landings(pen: Pen, prints: [Print]) {
  for index, print in prints {
    plane = marks.plane_of(print)
    cover = if index == 0 { 0.85 } else { 0.35 }
    shapes.fill(pen, over_table, plane.rounded_square(0.9, 0.14), "rgb(255 255 255 / {cover})")
    shapes.stroke(pen, graphite, 3.0, [10.0, 9.0])
    if index == 0 {
      for pip in plane.pips(print.face) {
        shapes.fill(pen, over_table, pip.disc(shapes.pip_radius), "rgb(111 106 98 / 0.35)")
        shapes.stroke(pen, graphite, 3.0)
      }
    }

    draw_center(pen, print)
  }
}

// A line joins each letter to its mark's cross. The lines go first, so that none crosses a letter.
fn draw_letters(pen: Pen, placed: [Letter]) {
  pen.begin_path()
  for letter in placed {
    shapes.trace(pen, over_table, [on_paper(letter.mark), on_paper(letter.middle)])
  }

  shapes.stroke(pen, dark_graphite, 5.0)
  for letter in placed {
    middle = on_paper(letter.middle)
    disc = shapes.Plane.flat(middle).disc(letters.radius / ink.spots_per_edge)
    shapes.fill(pen, over_table, disc, "white")
    shapes.stroke(pen, graphite, 2.0)
    shapes.write(pen, over_table, words.letter(letter.box), middle, :mark)
  }
}

// The cross marks the point that decides which box a print is in.
fn draw_center(pen: Pen, print: Print) {
  plane = shapes.Plane.flat(on_paper(print.center))
  pen.begin_path()
  shapes.trace(pen, over_table, [plane.at(-0.08, 0.0), plane.at(0.08, 0.0)])
  shapes.trace(pen, over_table, [plane.at(0.0, -0.08), plane.at(0.0, 0.08)])
  shapes.stroke(pen, dark_graphite, 3.5)
}
