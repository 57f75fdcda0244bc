// The sheet that's being played, and the moves that can be made on it.
import ./attempt { Attempt }
import ./die { Grip }
import ./hand
import ./hint { Hint }
import ./hinting
import ./picture/marks
import ./picture/pencil { Forecast }
import ./picture/scene { Die, Scene }
import ./picture/tags
import ./play { Play }
import ./replay
import ./report
import ./restart { Choice, Restart }
import ./saved
import ./setter { SheetNumber }
import ./source { SetUp }
import ./steps { Step }

pub var number: SheetNumber = saved.last_opened
pub live puzzle = setter.numbered(@number)
pub live box_tags = tags.place(@puzzle.sheet)
pub var play = Play(saved.attempt_at(@number, @puzzle.sheet))
pub live attempt = @play.attempt

// What Start over cleared away, for as long as that can be undone, what it chose to set up, and how
// many moves had been saved on the sheet by then.
data Cleared { attempt: Attempt, set_up: SetUp, choice: Choice, moves: Int }
var cleared: Cleared? = none
pub live can_undo = @cleared is not none
pub live restart_choice = @cleared?.choice

pub live prints = @attempt.prints_until(replay.frame)
pub live is_solved = not replay.is_rolling and @attempt.verdict() == :solved
pub live is_spoiled = not replay.is_rolling and @attempt.verdict() == :spoiled
pub live can_throw = not replay.is_rolling and @attempt.verdict() == :unfinished
pub live is_aiming = @can_throw and not replay.is_showing
pub live can_start_over = not (@attempt.trails.is_empty() and @attempt.is_unaided)

// The pencil would only hide the fresh prints of a throw that hasn't been changed since.
live shows_pencil = @is_aiming and @attempt.trails.last()?.throw != hand.throw

// The die is inked afresh once it's back in the hand.
pub live ink = Text(marks.ink_color(@attempt.trails.size - (if replay.is_showing { 1 } else { 0 })))

pub live scene = Scene {
  attempt: @attempt,
  notes: if @is_solved { [] } else { @puzzle.notes },
  tags: @box_tags,
  hint: hinting.shown,
  frame: replay.frame,
  die: Die { pose: replay.pose(hand.pose), grip: shown_grip(), ink: @ink },
  forecast: if @shows_pencil { hand.forecast } else { Forecast {} },
}

// The next throw may be set up while the last is still rolling.
fn shown_grip() -> Grip {
  if replay.is_showing and @attempt.trails.last() is some(trail) { return trail.throw.grip }
  hand.throw.grip
}

pub fn release() {
  if replay.is_rolling or not is_up_to_date() or not @play.release(hand.current) { return }
  replay.start(@attempt.trails[@attempt.trails.size - 1], @attempt.verdict() == :solved)
  report.clear_notice()
  save()
}

// Taking back a throw that's still rolling stops it too.
pub fn take_back() {
  if not is_up_to_date() { return }
  trail = @play.take_back() else return
  report.show(:taken_back(trail.prints))
  replay.stop()
  save()
  hand.set_up(trail.set_up())
}

pub fn start_over() {
  if not @can_start_over or not is_up_to_date() { return }
  (attempt_before, set_up) = (@attempt, hand.current)
  Restart { throw, choice } = Restart(attempt_before, set_up, @puzzle.solution)
  lay_out(Attempt(@puzzle.sheet))
  save()
  hand.set_up(SetUp { throw })
  @cleared = Cleared { attempt: attempt_before, set_up, choice, moves: saved.moves_on(@number) }
}

pub fn undo_start_over() {
  before = @cleared else return
  if not is_up_to_date() { return }
  lay_out(before.attempt)
  save()
  hand.set_up(before.set_up)
}

fn lay_out(next: Attempt) {
  @play = Play(next)
  forget_last_move()
}

// What's shown, said or offered about the last move is no longer true of another attempt.
fn forget_last_move() {
  @cleared = none
  report.clear_notice()
  replay.stop()
}

// hinting.stet decides when these happen.
pub fn seek_hint() { @play.seek_hint(saved.moves_on(@number)) }

pub fn put_hint_away() { @play.put_hint_away() }

pub fn give_hint(given: Hint, step: Step) {
  @play.give(given, step, saved.moves_on(@number))
  report.clear_notice()
  save()
}

// A sheet comes back as it was left.
pub fn open(wanted: Int) {
  chosen = SheetNumber.of(wanted) else return
  if chosen == @number { return }
  @number = chosen
  lay_out(saved.attempt_at(chosen, @puzzle.sheet))
  hand.resume()
  saved.keep_place(chosen)
}

// Another tab may have moved on this sheet. If this one didn't follow, its next save would wipe out
// the other's throws, and give back the star that a hint there had cost.
pub fn catch_up() {
  if @cleared?.moves != saved.moves_on(@number) { @cleared = none }
  (before, latest) = (@attempt, saved.attempt_at(@number, @puzzle.sheet))
  @play.follow(latest, saved.moves_on(@number))
  if latest == before { return }
  forget_last_move()

  // Starting over there wins back the third star, so what a hint set up here has to go.
  if latest.is_unaided and not before.is_unaided { hand.resume() }
}

// News of another tab's save can come late, so each move looks for itself. One that was meant for
// a sheet which has since changed could undo throws that the player hasn't seen.
pub fn is_up_to_date() -> Bool {
  shown = (@attempt, @can_undo)
  saved.read_again()  // If there's news, this calls catch_up.
  if (@attempt, @can_undo) == shown { return true }
  report.show(:out_of_date)
  false
}

pub fn open_next() { open(@number.checked_add(1) else 1) }

fn save() {
  @cleared = none
  saved.keep_attempt(@number, @play.attempt, @puzzle.par())
}
