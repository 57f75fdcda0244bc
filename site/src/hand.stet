// The throw that the player is setting up.
import ./die { Grip, Turn }
import ./drag { Drag }
import ./game
import ./ink
import ./physics
import ./picture/camera { Point }
import ./picture/pencil { Forecast }
import ./pose { upright }
import ./saved
import ./source { SetUp }
import ./throw { Dial }

const seconds_to_turn = 0.22

pub var current = saved.set_up_at(saved.last_opened)
pub live throw = @current.throw
var held: Drag? = none

live path = physics.path(@throw)

pub live forecast = Forecast {
  path: @path,
  prints: ink.prints_along(@path, @throw.grip),
  arrow: if @held?.is_sliding == false { drag.arrow(@throw) } else { none },
}

// The grip changes at once, and the picture swings round after it from where it was.
var swing_start = upright
var swing_progress = 1.0
pub live swing = @swing_start.toward(upright, 1.0 - (1.0 - @swing_progress).powi(2))
pub live pose = @swing.carried_by(physics.in_hand(@throw))

pub fn set(dial: Dial, setting: Int) {
  @current.throw.set(dial, setting)
  save()
}

pub fn turn(quarter: Turn) {
  hold(@throw.grip.turned(quarter))
  save()
}

pub fn set_up(wanted: SetUp) {
  pick_up(wanted)
  save()
}

// Goes back to the set-up that was left on this sheet.
pub fn resume() { pick_up(saved.set_up_at(game.number)) }

pub fn save() { saved.keep_set_up(game.number, game.attempt, @current) }

fn pick_up(wanted: SetUp) {
  hold(wanted.throw.grip)
  @current = wanted
  @held = none
}

// Only the first pointer counts, so a second finger can't snatch the die.
pub fn grab(pointer: Int, pixel: Point) {
  if @held is none { @held = Drag(pointer, @throw, pixel) }
  drag_to(pointer, pixel)
}

pub fn drag_to(pointer: Int, pixel: Point) {
  if @held is some(held) and held.pointer == pointer {
    held.follow(edit @current.throw, pixel)
    save()
  }
}

pub fn let_go(pointer: Int) {
  if @held?.pointer == pointer { @held = none }
}

pub fn lose(pointer: Int) {
  if @held?.pointer == pointer { cancel_drag() }
}

pub fn cancel_drag() {
  if @held.take() is some(held) {
    held.undo(edit @current.throw)
    save()
  }
}

fn hold(grip: Grip) {
  @swing_start = @swing.regripped(@throw.grip, grip)
  @swing_progress = 0.0
  @current.throw.grip = grip
}

task swing_round {
  run while @swing_progress < 1.0

  var last_frame = await Window.next_frame()
  loop {
    now = await Window.next_frame()
    @swing_progress = min(1.0, @swing_progress + (now - last_frame) / 1000.0 / seconds_to_turn)
    last_frame = now
  }
}
