// The attempt that's on the table, and the hint that's showing on it.
import ./attempt { Attempt, Trail }
import ./hint { Hint }
import ./source { SetUp }

pub type Play { pub readonly attempt: Attempt, pub readonly hint: Hint? = none }
  // No hint's words or highlights show on an attempt that has its third star.
  claim @hint is none or not @attempt.is_unaided

pub fn Play.new(attempt: Attempt) -> Play {
  claim result.attempt == attempt and result.hint is none

  Play { attempt }
}

// Returns false if the sheet takes no more throws.
pub fn Play.release(edit self, set_up: SetUp) -> Bool {
  claim if result { @hint is none } else { identical(self, old self) }

  if not @attempt.release(set_up.throw, source: set_up.source) { return false }
  @hint = none
  true
}

pub fn Play.take_back(edit self) -> Trail? {
  claim if result is none { identical(self, old self) } else { @hint is none }

  trail = try @attempt.take_back()
  @hint = none
  trail
}

pub fn Play.put_hint_away(edit self) {
  claim @hint is none and identical(@attempt, old @attempt)

  @hint = none
}

pub fn Play.give(edit self, given: Hint) {
  claim @hint == given and not @attempt.is_unaided
  claim identical(@attempt.trails, old @attempt.trails)

  @attempt.note_hint()
  @hint = given
}
