// Shows the die's trip over the sheet and back to the hand. A throw is settled at the moment that
// it's released, and this only plays it back, so the frame rate can't change where it lands.
import ./attempt { Trail }
import ./physics
import ./pose { Pose }
import ./sound

const frames_per_second = F64(physics.frames_per_second)
const pause_at_rest = 0.35
const seconds_to_return = 0.45

data Trip { trail: Trail, path: List<Pose>, is_winning: Bool }

// There's no trip while the die is in the hand.
var trip: Trip? = none
var seconds_shown = 0.0

live seconds_to_rest = F64(@trip?.path.size else 0) / frames_per_second
pub live is_showing = @trip is not none
pub live is_rolling = @seconds_shown < @seconds_to_rest

// How far the last throw has got. Once it's over, every frame of it is in the past.
pub live frame = if @is_rolling {
  (@seconds_shown * frames_per_second).to_int_clamped()
} else {
  Int.max_value()
}

pub fn pose(in_hand: Pose) -> Pose {
  shown = @trip else return in_hand
  on_paper = shown.path[min(@frame, shown.path.size - 1)]
  back = ((@seconds_shown - @seconds_to_rest - pause_at_rest) / seconds_to_return).clamp(0.0, 1.0)
  on_paper.toward(in_hand, back * back * (3.0 - 2.0 * back))
}

pub fn start(trail: Trail, is_winning: Bool) {
  @trip = Trip { trail, path: physics.path(trail.set_up.throw), is_winning }
  @seconds_shown = 0.0
  sound.wake()
}

pub fn stop() { @trip = none }

task play {
  run while @is_showing

  var last_frame = await Window.next_frame()
  while @seconds_shown < @seconds_to_rest + pause_at_rest + seconds_to_return {
    now = await Window.next_frame()

    // A hidden tab gets no frames, so a long gap counts as a short one.
    advance(min(now - last_frame, 250.0) / 1000.0)
    last_frame = now
  }

  stop()
}

fn advance(seconds: F64) {
  (was_rolling, frame_before) = (@is_rolling, @frame)
  @seconds_shown += seconds
  shown = @trip else return
  sound.play_hits(shown.trail, frame_before, @frame)
  if was_rolling and not @is_rolling and shown.is_winning { sound.play_chime() }
}
