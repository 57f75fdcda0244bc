// The attempt that's on the table, and the hint that has been asked for on it.
import ./attempt { Attempt, Trail }
import ./hint { Hint }
import ./source { SetUp }
import ./steps { Step }

// A hint is sought while a search runs for it. Once it's shown, each press takes it to a step.
pub type Stage = sought | shown(Hint, Step)

// One hint, from the press that asks for it until it's put away. It's meant for the sheet as it
// stood when this many moves had been saved there.
pub data Asked { stage: Stage, moves: Int }

pub type Play { pub readonly attempt: Attempt, pub readonly hint: Asked? = none }
  // No hint's words or highlights show on an attempt that has its third star.
  claim @hint is none or @hint?.stage == :sought or not @attempt.is_unaided

pub fn Play.new(attempt: Attempt) -> Play {
  claim result.attempt == attempt and result.hint is none

  Play { attempt }
}

pub fn Play.is_seeking(self) -> Bool { @hint?.stage == :sought }

pub fn Play.shown_hint(self) -> Hint? {
  claim result is none or not @attempt.is_unaided

  if @hint?.stage is some(:shown(given, _)) { given } else { none }
}

// Returns false if the sheet takes no more throws.
pub fn Play.release(edit self, set_up: SetUp) -> Bool {
  claim if result { @hint is none } else { identical(self, old self) }

  if not @attempt.release(set_up) { return false }
  @hint = none
  true
}

pub fn Play.take_back(edit self) -> Trail? {
  claim if result is none { identical(self, old self) } else { @hint is none }

  trail = try @attempt.take_back()
  @hint = none
  trail
}

// Looking for a hint costs no star, since it may never come.
pub fn Play.seek_hint(edit self, moves: Int) {
  claim @is_seeking() and identical(@attempt, old @attempt)

  @hint = Asked { stage: :sought, moves }
}

pub fn Play.put_hint_away(edit self) {
  claim @hint is none and identical(@attempt, old @attempt)

  @hint = none
}

pub fn Play.give(edit self, given: Hint, step: Step, moves: Int) {
  claim @shown_hint() == given and not @attempt.is_unaided
  claim identical(@attempt.trails, old @attempt.trails)

  @attempt.note_hint()
  @hint = Asked { stage: :shown(given, step), moves }
}

// Takes up the attempt as another tab has saved it. A move there puts the hint away, but another
// hint doesn't.
pub fn Play.follow(edit self, latest: Attempt, moves: Int) {
  claim @attempt == latest
  claim if latest.trails != old @attempt.trails { @hint is none }

  has_moved = @hint?.moves != moves or latest.trails != @attempt.trails
  if has_moved or (latest.is_unaided and not @is_seeking()) { @hint = none }
  @attempt = latest
}
