// The canvas that the sheet is drawn on, and the tags that show each box's total.
import browser
import icons { Icon }
import ./game
import ./hand
import ./picture/camera { Point }
import ./picture/scene
import ./picture/shapes { Pen }
import ./picture/tags { Tag }
import ./replay
import ./words

fn pixel_of(event: PointerEvent) -> Point {
  Point { x: event.x, y: event.y } * (F64(camera.width) / event.width)
}

const double_press_ms = 500.0

// Until this time, a press is the rest of a double click or tap that has skipped a throw.
var skipping_until = 0.0

// A press on the table skips the rest of a throw that's being shown.
fn press(event: PointerEvent) {
  if event.button != 0 { return }
  if replay.is_showing or event.time_stamp < @skipping_until {
    replay.stop()
    @skipping_until = event.time_stamp + double_press_ms
  } else if game.is_aiming {
    hand.grab(event.id, pixel_of(event))
  }
}

pub view Tabletop() {
  var pen: Pen? = none

  task paint {
    restart on @pen, game.scene

    if @pen is some(pen) { scene.draw(pen, game.scene) }
  }

  <div class="table">
    <canvas
      width={camera.width}
      height={camera.height}
      role="img"
      aria-label={words.about_forecast(game.attempt.sheet, game.scene.forecast.prints)}
      class.aiming={game.is_aiming}
      on.mount={@pen = element.get_context("2d")}
      on.pointerdown={press(event)}
      on.pointermove={hand.drag_to(event.id, pixel_of(event))}
      on.pointerup={hand.let_go(event.id)}
      on.pointercancel={hand.lose(event.id)}
    ></canvas>
    if game.is_solved { <p class="stamp" aria-hidden="true">"Exact"</p> }
    <ul class="tags" aria-label="Boxes">
      for index, tag in game.box_tags key index { <Total index={index} tag={tag}/> }
    </ul>
  </div>
}

// A tag is often smaller than its room, so it shrinks toward the knot of its string.
view Total(index: Int, tag: Tag) {
  live box = tag.box
  live standing = @box.standing(game.prints)
  live inset = tag.knot - tag.room.corner

  <li
    class="tag {@standing.name}"
    class.clean={@box.target == 0}
    style.left="{100.0 * tag.knot.x / F64(camera.width)}%"
    style.top="{100.0 * tag.knot.y / F64(camera.height)}%"
    style.translate="{-100.0 * @inset.x / tag.room.size.x}% {-100.0 * @inset.y / tag.room.size.y}%"
  >
    <b>"{words.letter(index)} "</b>
    if @box.target == 0 and @standing == :exact {
      "keep clean"
    } else {
      "{@box.total(game.prints)}/{@box.target}"
    }
    if @standing == :over { <Icon name={icons.x}/> }
    if @standing == :exact and @box.target > 0 { <Icon name={icons.check}/> }
  </li>
}
