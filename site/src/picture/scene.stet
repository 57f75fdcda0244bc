// Everything that's on the table at one moment, and the order that it's drawn in.
import browser
import ../attempt { Attempt }
import ../die { Grip }
import ../hint { Hint }
import ../pose { Pose }
import ../puzzle { Note }
import ./camera { on_paper, over_table }
import ./cube
import ./marks
import ./paper
import ./pencil { Forecast }
import ./shapes { Pen }
import ./tags { Tag }

pub data Die { pose: Pose, grip: Grip, ink: Text }

// The frame is how far the attempt's last throw has got.
pub data Scene {
  attempt: Attempt,
  notes: List<Note>,
  tags: List<Tag>,
  hint: Hint?,
  frame: Int,
  die: Die,
  forecast: Forecast,
}

pub fn draw(pen: Pen, scene: Scene) {
  pen.clear_rect(0, 0, camera.width, camera.height)
  paper.draw(pen)
  for note in scene.notes.filter(note => note.is_true_of(scene.forecast.prints)) {
    shapes.write(pen, over_table, note.text, on_paper(note.at), :note)
  }

  prints = scene.attempt.prints_until(scene.frame)
  for index, box in scene.attempt.sheet.boxes {
    paper.draw_box(pen, box, prints)
    if scene.hint is some(hint) and hint.pips[index] > 0 { paper.highlight(pen, box) }
  }

  for index, tag in scene.tags { paper.draw_label(pen, index, tag) }
  draw_trails(pen, scene.attempt, scene.frame)
  pencil.draw(pen, scene.forecast, scene.attempt.sheet)
  cube.draw_shadow(pen, over_table, scene.die.pose)
  cube.draw(pen, over_table, scene.die.pose, scene.die.grip, scene.die.ink)
}

fn draw_trails(pen: Pen, attempt: Attempt, frame: Int) {
  for index, trail in attempt.trails {
    has_finished = index < attempt.trails.size - 1
    ink = marks.ink_color(index)
    for speck in trail.specks {
      if has_finished or speck.frame <= frame { marks.draw_speck(pen, speck, ink) }
    }

    for print in trail.prints {
      is_counted = attempt.sheet.box_at(print.center) is not none
      if has_finished or print.frame <= frame { marks.draw_print(pen, print, ink, is_counted) }
    }
  }
}
