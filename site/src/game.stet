// The sheet that's being played, and Throw, Take back and Start over. The other two moves are in
// hinting.stet and undo.stet.
import ./attempt { Attempt }
import ./die { Grip }
import ./hand
import ./hint { Hint }
import ./hinting
import ./other_tabs { is_up_to_date }
import ./picture/marks
import ./picture/pencil { Forecast }
import ./picture/scene { Die, Scene }
import ./picture/tags
import ./play { Play }
import ./replay
import ./report
import ./restart { Restart }
import ./saved
import ./setter { SheetNumber }
import ./source { SetUp }
import ./steps { Step }
import ./undo

pub var number: SheetNumber = saved.last_opened
pub live puzzle = setter.numbered(@number)
pub live box_tags = tags.place(@puzzle.sheet)
pub var play = Play(saved.attempt_at(@number, @puzzle.sheet))
pub live attempt = @play.attempt

pub live prints = @attempt.prints_until(replay.frame)
pub live is_solved = not replay.is_rolling and @attempt.verdict() == :solved
pub live is_spoiled = not replay.is_rolling and @attempt.verdict() == :spoiled
pub live can_throw = not replay.is_rolling and @attempt.verdict() == :unfinished
pub live is_aiming = @can_throw and not replay.is_showing
pub live can_start_over = not (@attempt.trails.is_empty() and @attempt.is_unaided)

// The pencil would only hide the fresh prints of a throw that hasn't been changed since.
live shows_pencil = @is_aiming and @attempt.trails.last()?.set_up.throw != hand.throw

// The die is inked afresh once it's back in the hand.
pub live ink = Text(marks.ink_color(@attempt.trails.size - (if replay.is_showing { 1 } else { 0 })))

pub live scene = Scene {
  attempt: @attempt,
  notes: if @is_solved { [] } else { @puzzle.notes },
  tags: @box_tags,
  hint: hinting.shown,
  frame: replay.frame,
  die: Die { pose: replay.pose(hand.pose), grip: shown_grip(), ink: @ink },
  forecast: if @shows_pencil { hand.forecast } else { Forecast {} },
}

// The next throw may be set up while the last is still rolling.
fn shown_grip() -> Grip {
  if replay.is_showing and @attempt.trails.last() is some(trail) { return trail.set_up.throw.grip }
  hand.throw.grip
}

pub fn release() {
  if replay.is_rolling or not is_up_to_date() or not @play.release(hand.current) { return }
  forget_last_move()
  replay.start(@attempt.trails[@attempt.trails.size - 1], @attempt.verdict() == :solved)
  save()
}

// Taking back a throw that's still rolling stops it too.
pub fn take_back() {
  if not is_up_to_date() { return }
  trail = @play.take_back() else return
  report.show(:taken_back(trail.prints))
  replay.stop()
  save()
  hand.set_up(trail.set_up)
}

pub fn start_over() {
  if not @can_start_over or not is_up_to_date() { return }
  (attempt_before, set_up) = (@attempt, hand.current)
  Restart { throw, choice } = Restart(attempt_before, set_up, @puzzle.solution)
  lay_out(Attempt(@puzzle.sheet))
  save()
  hand.set_up(SetUp { throw })
  undo.offer(attempt_before, set_up, choice)
}

// A sheet comes back as it was left.
pub fn open(wanted: Int) {
  chosen = SheetNumber.of(wanted) else return
  if chosen == @number { return }
  @number = chosen
  lay_out(saved.attempt_at(chosen, @puzzle.sheet))
  hand.resume()
  saved.keep_place(chosen)
}

pub fn open_next() { open(@number.checked_add(1) else 1) }

pub fn lay_out(next: Attempt) {
  @play = Play(next)
  forget_last_move()
}

// Takes up the attempt that another tab has saved, after this many moves.
pub fn follow(latest: Attempt, moves: Int) {
  if latest != @attempt { forget_last_move() }
  @play.follow(latest, moves)
}

// Ends whatever is still shown, said or offered about the move before.
fn forget_last_move() {
  replay.stop()
  report.clear_notice()
  undo.end_offer()
}

// Only this file can change `play`, so hinting.stet does it through these three.
pub fn seek_hint() { @play.seek_hint(saved.moves_on(@number)) }

pub fn give_hint(given: Hint, step: Step) { @play.give(given, step, saved.moves_on(@number)) }

pub fn put_hint_away() { @play.put_hint_away() }

pub fn save() { saved.keep_attempt(@number, @play.attempt, @puzzle.par()) }
