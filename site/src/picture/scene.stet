// Everything that's on the table at one moment, and the order that it's drawn in.
import browser
import ../die { Grip }
import ../pose { Pose }
import ../sheet { Sheet }
import ./camera { over_table }
import ./cube
import ./paper
import ./shapes { Pen }

pub data Scene { sheet: Sheet, pose: Pose, grip: Grip }

pub fn draw(pen: Pen, scene: Scene) {
  pen.clear_rect(0, 0, camera.width, camera.height)
  paper.draw(pen)
  for box in scene.sheet.boxes { paper.draw_box(pen, box, box.standing([])) }
  cube.draw_shadow(pen, over_table, scene.pose)
  cube.draw(pen, over_table, scene.pose, scene.grip, "#2338a8")
}
