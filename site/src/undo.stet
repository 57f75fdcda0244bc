// The offer to undo Start over.
import ./attempt { Attempt }
import ./game
import ./hand
import ./other_tabs { is_up_to_date }
import ./restart { Choice }
import ./saved
import ./source { SetUp }

// What Start over cleared away, for as long as that can be undone, what it chose to set up, and how
// many moves had been saved on the sheet by then.
data Cleared { attempt: Attempt, set_up: SetUp, choice: Choice, moves: Int }
var cleared: Cleared? = none
pub live is_offered = @cleared is not none
pub live restart_choice = @cleared?.choice

pub fn offer(attempt: Attempt, set_up: SetUp, choice: Choice) {
  @cleared = Cleared { attempt, set_up, choice, moves: saved.moves_on(game.number) }
}

pub fn end_offer() { @cleared = none }

// Another tab's move ends the offer, even if it has left the sheet clean.
pub fn follow(moves: Int) {
  if @cleared?.moves != moves { end_offer() }
}

pub fn bring_back() {
  before = @cleared else return
  if not is_up_to_date() { return }
  game.lay_out(before.attempt)
  game.save()
  hand.set_up(before.set_up)
}
