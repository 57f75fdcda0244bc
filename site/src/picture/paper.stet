// Draws the sheet and its boxes.
import browser
import vectors { vec3 }
import ../ink { Print, Spot }
import ../pose { Vector }
import ../sheet { Box, Standing, paper_far, paper_left, paper_near, paper_right }
import ../words
import ./camera { on_paper, over_table }
import ./shapes { Pen, Plane }
import ./tags { Tag }

const whole_sheet = Box {
  left: paper_left,
  right: paper_right,
  near: paper_near,
  far: paper_far,
  target: 0,
}

pub fn corners(box: Box) -> List<Vector> {
  [(box.left, box.near), (box.right, box.near), (box.right, box.far), (box.left, box.far)].map(
    ((x, y)) => on_paper(Spot { x, y })
  )
}

pub fn draw(pen: Pen) {
  // A few faint outlines make the shadow, since blurring so large a shape in every frame is slow.
  shapes.outline(pen, over_table, corners(whole_sheet).map(corner => corner - vec3(0.0, 0.05, 0.0)))
  for width in [10.0, 20.0, 30.0] { shapes.stroke(pen, "rgb(0 0 0 / 0.09)", width) }
  shapes.fill(pen, over_table, corners(whole_sheet), "#f7efdc")
  draw_grid(pen)
  for corner in corners(whole_sheet) { draw_tape(pen, corner) }
}

// The lines are an edge's length apart, which is as far as the die goes in one quarter turn.
fn draw_grid(pen: Pen) {
  pen.begin_path()
  for x in paper_left + 100..paper_right by 100 {
    trace_line(pen, Spot { x, y: paper_near }, Spot { x, y: paper_far })
  }

  for y in paper_near + 100..paper_far by 100 {
    trace_line(pen, Spot { x: paper_left, y }, Spot { x: paper_right, y })
  }

  shapes.stroke(pen, "rgb(90 130 150 / 0.13)", 2.0)
}

fn trace_line(pen: Pen, from: Spot, to: Spot) {
  shapes.trace(pen, over_table, [on_paper(from), on_paper(to)])
}

fn draw_tape(pen: Pen, corner: Vector) {
  inward = vec3(-corner.x.sign(), if corner.y > 1.0 { -1.0 } else { 1.0 }, 0.0) * 0.707
  strip = Plane(corner + inward * 0.2, inward, vec3(0.0, 0.0, 1.0))
  ends = [strip.at(-0.17, -0.6), strip.at(0.19, -0.66), strip.at(0.17, 0.6), strip.at(-0.19, 0.64)]
  shapes.fill(pen, over_table, ends, "rgb(226 190 120 / 0.8)")
}

table colors(standing: Standing) -> (Str, Str) {
  :short => ("#4a3d2c", "rgb(255 255 255 / 0.6)")
  :exact => ("#1f7a48", "rgb(110 200 130 / 0.3)")
  :over  => ("#c22f22", "rgb(235 90 70 / 0.28)")
}

pub fn draw_box(pen: Pen, box: Box, prints: [Print]) {
  standing = box.standing(prints)
  if box.target == 0 { return draw_clean_box(pen, box, standing) }
  (line, wash) = colors(standing)
  shapes.fill(pen, over_table, corners(box), wash)
  shapes.stroke(pen, line, 5.0)

  // The large number would muddle the pips, so it goes once there are any.
  if box.total(prints) > 0 { return }
  middle = corners(box)[0].mix(corners(box)[2], 0.5)
  shapes.write(pen, over_table, "{box.target}", middle, :target)
}

// A highlighter's wash, with a frame inside the box's own for those who can't see the color. It
// goes on before the ink and the pencil, and the large number shows through.
pub fn highlight(pen: Pen, box: Box) {
  pen.save()
  shapes.fill(pen, over_table, corners(box), "rgb(255 214 10 / 0.3)")
  pen.clip()
  shapes.stroke(pen, "#f0a800", 26.0)
  pen.restore()
  shapes.stroke(pen, colors(:short).0, 5.0)
}

// A box's letter and its tag's string say whose total is whose. The ink goes on top of both.
pub fn draw_label(pen: Pen, index: Int, tag: Tag) {
  corner = on_paper(Spot { x: tag.box.left + 30, y: tag.box.far - 32 })
  shapes.write(pen, over_table, words.letter(index), corner, :corner)
  pen.begin_path()
  shapes.trace(pen, over_table, [over_table.point_at(tag.knot, 0.0), on_paper(tag.pin)])
  shapes.stroke(pen, "#8a7350", 4.0)
}

fn draw_clean_box(pen: Pen, box: Box, standing: Standing) {
  (line, wash) = if standing == :over {
    colors(:over)
  } else {
    ("#c9803d", "rgb(240 170 80 / 0.1)")
  }

  depth = box.far - box.near
  pen.save()
  shapes.fill(pen, over_table, corners(box), wash)
  shapes.stroke(pen, line, 4.0)
  pen.clip()
  pen.begin_path()
  for x in box.left - depth..box.right by 30 {
    trace_line(pen, Spot { x, y: box.near }, Spot { x: x + depth, y: box.far })
  }

  pen.global_alpha = 0.4
  shapes.stroke(pen, line, 3.0)
  pen.restore()
}
