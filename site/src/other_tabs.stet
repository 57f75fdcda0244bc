// Keeps this tab in step with any others that show the same sheet.
import ./game
import ./hand
import ./report
import ./saved
import ./undo

// Another tab may have moved on this sheet. If this one didn't follow, its next save would wipe out
// the other's throws, and give back the star that a hint there had cost.
pub fn catch_up() {
  latest = saved.attempt_at(game.number, game.puzzle.sheet)
  moves = saved.moves_on(game.number)
  has_star_back = latest.is_unaided and not game.attempt.is_unaided
  undo.follow(moves)
  game.follow(latest, moves)

  // Starting over there wins back the third star, so what a hint set up here has to go.
  if has_star_back { hand.resume() }
}

// News of another tab's save can come late, so each move looks for itself. One that was meant for
// a sheet which has since changed could undo throws that the player hasn't seen.
pub fn is_up_to_date() -> Bool {
  shown = (game.attempt, undo.is_offered)
  saved.read_again()  // If there's news, this calls catch_up.
  if (game.attempt, undo.is_offered) == shown { return true }
  report.show(:out_of_date)
  false
}
