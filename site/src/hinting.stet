// What each press of Hint does. The hint itself is kept in game.play, so a move puts it away.
import ./game
import ./hand
import ./hint { Hint }
import ./hint_search
import ./other_tabs { is_up_to_date }
import ./replay
import ./report
import ./saved
import ./source { SetUp }
import ./steps { Step }
import ./undo

pub live is_thinking = game.play.is_seeking()
pub live shown = game.play.shown_hint()

// The set-up can change after a step, so what's said of it is worked out afresh.
pub live readiness = match game.play.hint?.stage {
  some(:shown(given, step)) => some(steps.readiness(step, given.throw, hand.throw))
  else => none
}

fn missing() -> List<Int> { game.puzzle.sheet.missing(game.attempt.prints()) }

pub fn ask() {
  if not game.can_throw or not is_up_to_date() or @is_thinking { return }
  known = @shown else hint.find_quickly(game.puzzle, missing())
  if known is some(given) { take_step(given) } else { game.seek_hint() }
}

// Putting the hint away stops this, so the star is only lost if one comes.
task think {
  run while @is_thinking

  found = await hint_search.find(game.puzzle, missing())

  // Catching up with another tab can put the hint away too.
  if not is_up_to_date() or not @is_thinking { return }
  if found is some(given) { take_step(given) } else { report.show(:no_hint) }
}

// A search can end with no hint given, and the page mustn't then go on saying that it's thinking.
task give_up {
  run while @is_thinking and not think.running

  game.put_hint_away()
}

// A hint's first step is only its words and highlights, which leave the whole throw to the player.
fn take_step(given: Hint) {
  // Those are drawn once this is over, by when it has asked for the lost star to be saved.
  claim any saved.keep_attempt(_, attempt, _) returned _ { not attempt.is_unaided }

  (step, set_up) = if @shown is none {
    (Step.words, hand.current)
  } else {
    steps.next(given.throw, hand.current)
  }

  game.give_hint(given, step)
  game.save()
  report.clear_notice()
  undo.end_offer()

  // A set-up that stays is saved too, as this attempt's, so it goes if another tab starts over.
  if step == :words { hand.save() } else { set_dials_or_turn_die(set_up) }
}

fn set_dials_or_turn_die(set_up: SetUp) {
  hand.set_up(set_up)
  replay.stop()
}
