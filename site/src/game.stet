// The sheet that's being played, and the moves that can be made on it.
import worker
import ./attempt { Attempt }
import ./die { Grip }
import ./hand
import ./hint { Hint }
import ./picture/marks
import ./picture/pencil { Forecast }
import ./picture/scene { Die, Scene }
import ./picture/tags
import ./play { Play }
import ./replay
import ./report
import ./restart { Choice, Restart }
import ./saved
import ./setter { SheetNumber }
import ./source { SetUp }
import ./steps { Step }
import ./throw { Throw }

pub var number: SheetNumber = saved.last_opened
pub live puzzle = setter.numbered(@number)
pub live box_tags = tags.place(@puzzle.sheet)
var play = Play(saved.attempt_at(@number, @puzzle.sheet))
pub live attempt = @play.attempt
pub live shown_hint = @play.hint
pub live is_thinking = think.running

// What Start over cleared away, for as long as that can be undone, what it chose to set up, and how
// many moves had been saved on the sheet by then.
data Cleared { attempt: Attempt, set_up: SetUp, choice: Choice, moves: Int }
var cleared: Cleared? = none
pub live can_undo = @cleared is not none
pub live restart_choice = @cleared?.choice

// How far the hint that's showing has got. The set-up can change after that, so what's said of it
// is worked out afresh.
var hint_step = Step.words
pub live readiness = @shown_hint.map(given => steps.readiness(@hint_step, given.throw, hand.throw))

// How many moves had been saved on the sheet when Hint was last pressed.
var moves_at_hint = 0

pub live prints = @attempt.prints_until(replay.frame)
pub live is_solved = not replay.is_rolling and @attempt.verdict() == :solved
pub live is_spoiled = not replay.is_rolling and @attempt.verdict() == :spoiled
pub live can_throw = not replay.is_rolling and @attempt.verdict() == :unfinished
pub live is_aiming = @can_throw and not replay.is_showing
pub live can_start_over = not (@attempt.trails.is_empty() and @attempt.is_unaided)

// The pencil would only hide the fresh prints of a throw that hasn't been changed since.
live shows_pencil = @is_aiming and @attempt.trails.last()?.throw != hand.throw

// The die is inked afresh once it's back in the hand.
pub live ink = Text(marks.ink_color(@attempt.trails.size - (if replay.is_showing { 1 } else { 0 })))

pub live scene = Scene {
  attempt: @attempt,
  notes: if @is_solved { [] } else { @puzzle.notes },
  tags: @box_tags,
  hint: @shown_hint,
  frame: replay.frame,
  die: Die { pose: replay.pose(hand.pose), grip: shown_grip(), ink: @ink },
  forecast: if @shows_pencil { hand.forecast } else { Forecast {} },
}

// The next throw may be set up while the last is still rolling.
fn shown_grip() -> Grip {
  if replay.is_showing and @attempt.trails.last() is some(trail) { return trail.throw.grip }
  hand.throw.grip
}

pub fn release() {
  if replay.is_rolling or not is_up_to_date() or not @play.release(hand.current) { return }
  replay.start(@attempt.trails[@attempt.trails.size - 1], @attempt.verdict() == :solved)
  report.clear_notice()
  save()
}

// Taking back a throw that's still rolling stops it too.
pub fn take_back() {
  if not is_up_to_date() { return }
  trail = @play.take_back() else return
  report.show(:taken_back(trail.prints))
  replay.stop()
  save()
  hand.set_up(trail.set_up())
}

pub fn start_over() {
  if not @can_start_over or not is_up_to_date() { return }
  (attempt_before, set_up) = (@attempt, hand.current)
  Restart { throw, choice } = Restart(attempt_before, set_up, @puzzle.solution)
  lay_out(Attempt(@puzzle.sheet))
  save()
  hand.set_up(SetUp { throw })
  @cleared = Cleared { attempt: attempt_before, set_up, choice, moves: saved.moves_on(@number) }
}

pub fn undo_start_over() {
  before = @cleared else return
  if not is_up_to_date() { return }
  lay_out(before.attempt)
  save()
  hand.set_up(before.set_up)
}

fn lay_out(next: Attempt) {
  @play = Play(next)
  @cleared = none
  report.clear_notice()
  replay.stop()
}

pub fn give_hint() {
  if not @can_throw or not is_up_to_date() or @is_thinking { return }
  @moves_at_hint = saved.moves_on(@number)
  missing = @puzzle.sheet.missing(@attempt.prints())
  known = @shown_hint else hint.find_quickly(@puzzle, missing)
  if known is some(given) { take_step(given) } else { think(missing) }
}

// Whatever would put a hint away stops this, so the star is only lost if one comes.
action think(missing: List<Int>) {
  skip if running

  asked = @puzzle
  from_worker = if await has_worker() {
    await worker.run(() => hint.find(asked, missing))
  } else {
    none
  }

  found = from_worker else hint.find(asked, missing)
  if not is_up_to_date() or @moves_at_hint != saved.moves_on(@number) { return }
  if found is some(given) { return take_step(given) }
  report.show(:no_hint)
}

// This leaves most of a hint's two seconds for the page to search by itself.
const wait_for_worker = 400ms

// A worker's script comes over the network, so it may be late or never come. Only an empty job is
// timed, since a search that's slow in a worker would be no faster here.
fn has_worker() -> Bool {
  await race(
    () => await worker.run(() => true) else false,
    () => {
      await sleep(wait_for_worker)
      false
    },
  )
}

fn put_hint_away() {
  think.stop()
  @play.put_hint_away()
}

// A hint's first step is only its words and highlights, which leave the whole throw to the player.
fn take_step(given: Hint) {
  // Those are drawn once this is over, by when it has asked for the lost star to be saved.
  claim any saved.keep_attempt(_, attempt, _) returned _ { not attempt.is_unaided }

  is_first = @shown_hint is none
  @play.give(given)
  save()
  if not is_first { return show_hint(given.throw) }
  @hint_step = :words
  report.clear_notice()

  // The set-up is kept as being this attempt's, so that it goes if another tab starts over.
  hand.save()
}

fn show_hint(throw: Throw) {
  (step, set_up) = steps.next(throw, hand.current)
  @hint_step = step
  hand.set_up(set_up)
  replay.stop()
}

// A sheet comes back as it was left.
pub fn open(wanted: Int) {
  chosen = SheetNumber.of(wanted) else return
  if chosen == @number { return }
  think.stop()
  @number = chosen
  lay_out(saved.attempt_at(chosen, @puzzle.sheet))
  hand.resume()
  saved.keep_place(chosen)
}

// Another tab may have moved on this sheet. If this one didn't follow, its next save would wipe out
// the other's throws, and give back the star that a hint there had cost.
pub fn catch_up() {
  if @cleared?.moves != saved.moves_on(@number) { @cleared = none }
  latest = saved.attempt_at(@number, @puzzle.sheet)
  if @moves_at_hint != saved.moves_on(@number) or latest.trails != @attempt.trails {
    put_hint_away()
  }

  if latest == @attempt { return }

  // Starting over there wins back the third star, so it has to put away a hint that was given here.
  has_star_back = latest.is_unaided and not @attempt.is_unaided
  lay_out(latest)
  if has_star_back { hand.resume() }
}

// News of another tab's save can come late, so each move looks for itself. One that was meant for
// a sheet which has since changed could undo throws that the player hasn't seen.
fn is_up_to_date() -> Bool {
  shown = (@attempt, @can_undo)
  saved.read_again()  // If there's news, this calls catch_up.
  if (@attempt, @can_undo) == shown { return true }
  report.show(:out_of_date)
  false
}

pub fn open_next() { open(@number.checked_add(1) else 1) }

fn save() {
  @cleared = none
  saved.keep_attempt(@number, @play.attempt, @puzzle.par())
  think.stop()
}
