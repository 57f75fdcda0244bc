// Keeps the player's progress in the browser.
import storage
import ./attempt { Attempt, Stars }
import ./game
import ./progress { Progress }
import ./set_ups { SetUps }
import ./setter { SheetNumber }
import ./sheet { Sheet }
import ./throw { Throw }

live slot =
  storage.slot("progress", Progress(), from_text: Progress.read, on.outside_change: game.catch_up())

// A dial saves many times a second. In the same slot, that could write over another tab's move.
live set_up_slot = storage.slot("set-ups", SetUps())

pub live last_opened = @slot.value.number
pub live last_solved = @slot.value.last_solved()

pub fn best_stars(number: Int) -> Stars { @slot.value.best_stars(number) }

pub fn moves_on(number: Int) -> Int { @slot.value.moves_on(number) }

pub fn attempt_at(number: Int, sheet: Sheet) -> Attempt { @slot.value.attempt_at(number, sheet) }

pub fn set_up_at(number: Int) -> Throw {
  @set_up_slot.value.at(number, @slot.value.is_unaided_at(number))
}

pub fn read_again() { @slot.read_again() }

pub fn keep_place(number: SheetNumber) { @slot.change(it => it.keep_place(number)) }

pub fn keep_attempt(number: Int, attempt: Attempt, par: Int) {
  @slot.change(it => it.keep_attempt(number, attempt, par))
}

pub fn keep_set_up(number: Int, attempt: Attempt, throw: Throw) {
  @set_up_slot.change(it => it.keep(number, throw, attempt.is_unaided))
}
