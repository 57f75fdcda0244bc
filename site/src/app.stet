import browser
import ./book
import ./physics
import ./picture/camera
import ./picture/scene { Scene }
import ./throw { Throw }

fn paint(canvas: HTMLCanvasElement) {
  pen = canvas.get_context("2d") else return
  throw = Throw {}
  scene.draw(pen, Scene {
    sheet: book.puzzles[0].sheet,
    pose: physics.in_hand(throw),
    grip: throw.grip,
  })
}

view Page() {
  <main>
    <div class="table">
      <canvas
        width={camera.width}
        height={camera.height}
        role="img"
        aria-label="The sheet"
        on.mount={paint(element)}
      ></canvas>
    </div>
  </main>
}
