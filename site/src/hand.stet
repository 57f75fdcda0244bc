// The throw that the player is setting up.
import ./die { Grip, Turn }
import ./ink
import ./physics
import ./pose { upright }
import ./throw { Dial, Throw }

const seconds_to_turn = 0.22

pub var throw = Throw {}
pub live forecast = ink.prints_of(@throw)

// The grip changes at once, and the picture swings round after it from where it was.
var swing_start = upright
var swing_progress = 1.0
pub live swing = @swing_start.toward(upright, 1.0 - (1.0 - @swing_progress).powi(2))
pub live pose = @swing.carried_by(physics.in_hand(@throw))

pub fn set(dial: Dial, setting: Int) { @throw.set(dial, setting) }

pub fn turn(quarter: Turn) { hold(@throw.grip.turned(quarter)) }

pub fn reset() {
  hold(Grip())
  @throw = Throw {}
}

fn hold(grip: Grip) {
  @swing_start = @swing.regripped(@throw.grip, grip)
  @swing_progress = 0.0
  @throw.grip = grip
}

task swing_round {
  run while @swing_progress < 1.0

  var last_frame = await Window.next_frame()
  loop {
    now = await Window.next_frame()
    @swing_progress = min(1.0, @swing_progress + (now - last_frame) / 1000.0 / seconds_to_turn)
    last_frame = now
  }
}
