// Keeps the player's progress in the browser.
import storage
import widgets/toasts
import ./attempt { Attempt, Stars }
import ./game
import ./other_tabs
import ./progress { Progress }
import ./set_ups { SetUps }
import ./setter { SheetNumber }
import ./sheet { Sheet }
import ./source { SetUp }

const progress_key = "progress"

live slot =
  storage.slot(progress_key, Progress(), from_text: Progress.read, on.outside_change: take_news())

// A dial saves many times a second. In the same slot, that could write over another tab's move.
live set_up_slot = storage.slot("set-ups", SetUps())

pub live last_opened = @slot.value.number
pub live last_solved = @slot.value.last_solved()

pub fn best_stars(number: Int) -> Stars { @slot.value.best_stars(number) }

pub fn moves_on(number: Int) -> Int { @slot.value.moves_on(number) }

pub fn attempt_at(number: Int, sheet: Sheet) -> Attempt { @slot.value.attempt_at(number, sheet) }

pub fn set_up_at(number: Int) -> SetUp {
  @set_up_slot.value.at(number, @slot.value.is_unaided_at(number))
}

pub fn read_again() { @slot.read_again() }

pub fn keep_place(number: SheetNumber) { @slot.change(it => it.keep_place(number)) }

pub fn keep_attempt(number: Int, attempt: Attempt, par: Int) {
  @slot.change(it => it.keep_attempt(number, attempt, par))
}

pub fn keep_set_up(number: Int, attempt: Attempt, set_up: SetUp) {
  @set_up_slot.change(it => it.keep(number, set_up, attempt.is_unaided))
}

fn take_news() {
  check_text()
  other_tabs.catch_up()
}

task check_on_opening {
  if @slot.is_unreadable {
    warn("Your saved progress couldn’t be read, so the game has started afresh.")
  } else {
    check_text()
  }
}

// The next save writes out just what could be read, so this has to be said before then.
fn check_text() {
  if Storage.get(:local, progress_key) is some(text) and progress.is_damaged(text) {
    warn("Some of your saved throws or stars couldn’t be read, and have been left out.")
  }
}

// Damage can also leave throws that read well, but come after their sheet was solved or spoiled.
task check_sheet {
  restart on game.number

  if @slot.value.throws_on(game.number).size > game.attempt.trails.size {
    warn("Some of this sheet’s saved throws couldn’t be read, and have been left out.")
  }
}

fn warn(text: Str) { toasts.show(text, kind: :error, duration: 0s) }
