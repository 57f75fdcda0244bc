// A close-up of the die, with the buttons that turn it.
import browser
import icons { Icon }
import ./die { Face, Turn }
import ./game
import ./hand
import ./keys
import ./picture/camera { close_up, close_up_size }
import ./picture/cube
import ./picture/shapes { Pen }

pub view Turner() {
  live first_face = hand.forecast.prints.first()?.face

  <section class="turner" aria-label="Starting position">
    <div class="pad">
      <TurnButton turn={:counterclockwise}><Icon name={icons.rotate_ccw}/></TurnButton>
      <TurnButton turn={:forward}><Icon name={icons.chevron_up}/></TurnButton>
      <TurnButton turn={:clockwise}><Icon name={icons.rotate_cw}/></TurnButton>
      <TurnButton turn={:left}><Icon name={icons.chevron_left}/></TurnButton>
      <CloseUp/>
      <TurnButton turn={:right}><Icon name={icons.chevron_right}/></TurnButton>
      <TurnButton turn={:back}><Icon name={icons.chevron_down}/></TurnButton>
    </div>
    <div class="order">
      <h2>"Turn the die"</h2>
      <p>"It rolls in this order." <br/> "A hop skips a face."</p>
      <ol>
        for i, face in hand.throw.grip.rolling_order() key i {
          <li class.first={face == @first_face}>
            <SmallFace face={face}/>
            if face == @first_face { <small>"first"</small> }
          </li>
        }
      </ol>
    </div>
  </section>
}

view TurnButton(turn: Turn, children: view()) {
  live command = keys.command_for(:turn(turn))

  <button
    class="icon {turn.name}"
    aria-label={@command.label}
    data-tip={@command.label}
    data-tip-keys={@command.keys.upper_ascii()}
    on.click={hand.turn(turn)}
  >
    children()
  </button>
}

view CloseUp() {
  var pen: Pen? = none
  live grip = hand.throw.grip

  task paint {
    restart on @pen, @grip, game.ink, hand.swing

    if @pen is some(pen) {
      pen.clear_rect(0, 0, close_up_size, close_up_size)
      cube.draw(pen, close_up, hand.swing, @grip, game.ink)
    }
  }

  <canvas
    width={close_up_size}
    height={close_up_size}
    role="img"
    aria-label="{@grip.face(:top)} on top, {@grip.face(:near)} facing you, {@grip.face(:right)} on the right"
    on.mount={@pen = element.get_context("2d")}
  ></canvas>
}

view SmallFace(face: Face) {
  <svg viewBox="-2 -2 4 4" role="img" aria-label="{face}">
    for i, pip in die.pips(face) key i { <circle cx={pip.1} cy={pip.0} r="0.38"/> }
  </svg>
}
