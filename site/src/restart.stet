// The throw that Start over sets up.
import ./attempt { Attempt }
import ./source { SetUp }
import ./throw { Throw }

pub type Choice = first_throw | as_it_was | usual
pub data Restart { throw: Throw, choice: Choice }

// The solution is the setter's. The new attempt has its third star, so it can't have a hint's
// set-up.
pub fn Restart.new(cleared: Attempt, in_hand: SetUp, solution: [Throw]) -> Restart {
  spec has_throws = not cleared.trails.is_empty()
  spec throw = if has_throws { cleared.throws()[0] } else { in_hand.throw }
  spec source = if has_throws { cleared.set_ups()[0].source } else { in_hand.source }

  // It's the first throw, or with none the set-up that was there, unless that's a hint's.
  claim result
    == if is_from_hint(SetUp { throw, source }, solution) {
      Restart { throw: Throw {}, choice: :usual }
    } else {
      Restart { throw, choice: if has_throws { :first_throw } else { :as_it_was } }
    }

  // A player never loses a throw of their own, whatever hints or take-backs came after it.
  claim if source == :player { result.throw == throw }

  // Nor are they left with a hint's dials, however the die is held, unless those are the usual
  // ones.
  claim if source is :hint(given) and Throw { ..given, grip: result.throw.grip } == result.throw {
    result.throw == Throw {}
  }

  (wanted, choice) = if cleared.trails.first() is some(first) {
    (first.set_up, Choice.first_throw)
  } else {
    (in_hand, Choice.as_it_was)
  }

  if is_from_hint(wanted, solution) { return Restart { throw: Throw {}, choice: :usual } }
  Restart { throw: wanted.throw, choice }
}

// On a clean sheet, a hint is always one of the setter's throws.
fn is_from_hint(set_up: SetUp, solution: [Throw]) -> Bool {
  match set_up.source {
    :player => false
    :hint(given) => set_up.throw.has_dials_of(given)
    :unrecorded => solution.any(given => set_up.throw.has_dials_of(given))
  }
}
