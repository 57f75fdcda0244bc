// A hint's three steps, and what can truly be said of the set-up after each.
import ./hint { Hint }
import ./ink
import ./puzzle { Puzzle }
import ./source { SetUp }
import ./throw { Dial, Throw }

// What the last press of Hint gave.
pub type Step = words | dials | die

// The step after the words sets the dials, which leaves the turning to the player, and the last
// turns the die too.
pub fn next(given: Throw, in_hand: SetUp) -> (Step, SetUp) {
  spec after = result.1

  // Whose a set-up is changes only if the press moves the die or a dial, and then it's the hint's.
  claim after.source == if after.throw == in_hand.throw { in_hand.source } else { :hint(given) }

  // It always leaves the hint's dials, and turns the die just when those were already set.
  claim (result.0 == :die)
    == every dial: Dial { in_hand.throw.setting(dial) == given.setting(dial) }
  claim readiness(result.0, given, after.throw)
    == if result.0 == :die { :ready } else { :dials_set }
  claim result.0 == :die or after.throw.grip == in_hand.throw.grip

  (step, throw) = if in_hand.throw.has_dials_of(given) {
    (Step.die, given)
  } else {
    (Step.dials, Throw { ..given, grip: in_hand.throw.grip })
  }

  (step, if throw == in_hand.throw { in_hand } else { SetUp { throw, source: :hint(given) } })
}

pub type Readiness = not_set_up | dials_set | ready | dial_moved | die_turned

// Until the last step, how to hold the die is the player's to work out, so this doesn't give it
// away.
pub fn readiness(step: Step, given: Throw, in_hand: Throw) -> Readiness {
  spec has_dials = every dial: Dial { in_hand.setting(dial) == given.setting(dial) }
  claim (result == :not_set_up) == (step == :words)
  claim (result == :dials_set) == (step == :dials and has_dials)
  claim (result == :ready) == (step == :die and has_dials and in_hand.grip == given.grip)
  claim (result == :dial_moved) == (step != :words and not has_dials)

  if step == :words { return :not_set_up }
  if not in_hand.has_dials_of(given) { return :dial_moved }
  if step == :dials { :dials_set } else if in_hand == given { :ready } else { :die_turned }
}

// A die that's called ready adds just the pips that the hint names.
pub proof fn ready_is_safe(
  puzzle: Puzzle,
  missing: [Int],
  given: Hint,
  step: Step,
  in_hand: Throw,
) {
  require missing.size == puzzle.sheet.boxes.size and hint.find(puzzle, missing) == given

  claim if readiness(step, given.throw, in_hand) == :ready {
    given.pips.size == missing.size and every index, box in puzzle.sheet.boxes {
      box.pips_in(ink.prints_of(in_hand)) == given.pips[index]
    }
  }
}
