// The sheet that's being played, and the die's trip over it. A throw is settled at the moment that
// it's released. What follows is only a replay, so the frame rate can't change where it lands.
import ./attempt { Attempt }
import ./hand
import ./physics
import ./picture/marks
import ./picture/pencil { Forecast }
import ./picture/scene { Die, Scene }
import ./pose { Pose }
import ./saved
import ./setter { SheetNumber }
import ./sound
import ./throw { Throw }
import ./words

const pause_at_rest = 0.35
const seconds_to_return = 0.45

pub var number: SheetNumber = saved.bookmark.number
pub live puzzle = setter.numbered(@number)
pub var attempt = Attempt.resumed(@puzzle.sheet, saved.bookmark.throws, saved.bookmark.is_unaided)
pub live stars = @attempt.stars(@puzzle.par())

// This is shown in place of the report on the last throw.
pub var notice: Text? = none

// The path of the throw that's being shown. It's empty while the die is in the hand.
var path = List<Pose>()
var seconds_shown = 0.0

live seconds_to_rest = F64(@path.size) / F64(physics.frames_per_second)
pub live is_rolling = @seconds_shown < @seconds_to_rest

live frame = if @is_rolling {
  (@seconds_shown * F64(physics.frames_per_second)).to_int_clamped(0, @path.size - 1)
} else {
  Int.max_value()
}

pub live prints = @attempt.prints_until(@frame)
pub live is_solved = not @is_rolling and @attempt.verdict() == :solved
pub live can_throw = not @is_rolling and @attempt.verdict() == :unfinished
pub live is_aiming = @can_throw and @path.is_empty()

pub live scene = Scene {
  attempt: @attempt,
  frame: @frame,
  die: shown_die(),
  forecast: if @is_aiming { hand.forecast } else { Forecast {} },
}

fn shown_die() -> Die {
  in_hand = Die {
    pose: hand.pose,
    grip: hand.throw.grip,
    ink: marks.ink_color(@attempt.trails.size),
  }

  at_rest = @path.last() else return in_hand
  trail = @attempt.trails.last() else return in_hand
  back = ((@seconds_shown - @seconds_to_rest - pause_at_rest) / seconds_to_return).clamp(0.0, 1.0)
  pose = if @is_rolling {
    @path[@frame]
  } else {
    at_rest.toward(hand.pose, back * back * (3.0 - 2.0 * back))
  }

  Die { pose, grip: trail.throw.grip, ink: marks.ink_color(@attempt.trails.size - 1) }
}

pub fn release() {
  if @is_rolling or not @attempt.release(hand.throw) { return }
  @path = physics.path(hand.throw)
  @seconds_shown = 0.0
  @notice = none
  sound.wake()
  save()
}

task replay {
  run while not @path.is_empty()

  var last_frame = await Window.next_frame()
  while @seconds_shown < @seconds_to_rest + pause_at_rest + seconds_to_return {
    now = await Window.next_frame()

    // A hidden tab gets no frames, so a long gap counts as a short one.
    advance(min(now - last_frame, 250.0) / 1000.0)
    last_frame = now
  }

  @path = []
}

fn advance(seconds: F64) {
  (was_rolling, frame_before) = (@is_rolling, @frame)
  @seconds_shown += seconds
  if @attempt.trails.last() is some(trail) { sound.play_hits(trail, frame_before, @frame) }
  if was_rolling and @is_solved { sound.play_chime() }
}

// Skips the rest of the replay.
pub fn hurry() { @path = [] }

// Taking back a throw that's still rolling stops it too.
pub fn take_back() {
  trail = @attempt.take_back() else return
  @notice = "Taken back. It had printed {words.faces(trail.prints)}."
  @path = []
  save()
}

pub fn start_over() {
  @attempt = Attempt(@puzzle.sheet)
  @notice = none
  @path = []
  hand.set_up(Throw {})
  save()
}

// A hint first sets the dials, which leaves the turning to the player, and then turns the die too.
pub fn give_hint() {
  if not @can_throw { return }
  throw = @puzzle.hint(@attempt.prints()) else {
    @notice =
      "There’s no hint from here, though there may be a way. Take back a throw, and ask again."
    return
  }

  dials_only = Throw { ..throw, grip: hand.throw.grip }
  if hand.throw == dials_only {
    hand.set_up(throw)
    @notice = "The die is turned, and ready to throw."
  } else {
    hand.set_up(dials_only)
    @notice = "The dials are set. Work out how to hold the die, or ask again."
  }

  @attempt.note_hint()
  @path = []
  save()
}

// Choosing the sheet that's already out leaves its prints alone.
pub fn open(wanted: Int) {
  chosen = SheetNumber.of(wanted) else return
  if chosen == @number { return }
  @number = chosen
  start_over()
}

pub fn open_next() { open(@number.checked_add(1) else 1) }

fn save() { saved.keep(@number, @attempt, @stars) }
