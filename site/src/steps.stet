// A hint's three steps, and what can truly be said of the set-up after each.
import ./hint { Hint }
import ./ink
import ./puzzle { Puzzle }
import ./throw { Dial, Throw }

// What the last press of Hint gave.
pub type Step = words | dials | die

pub type Readiness = not_set_up | dials_set | ready | dial_moved | die_turned

// Until the last step, how to hold the die is the player's to work out, so this doesn't give it
// away.
pub fn readiness(step: Step, given: Throw, in_hand: Throw) -> Readiness {
  spec has_dials = every dial: Dial { in_hand.setting(dial) == given.setting(dial) }
  claim (result == :not_set_up) == (step == :words)
  claim (result == :dials_set) == (step == :dials and has_dials)
  claim (result == :ready) == (step == :die and has_dials and in_hand.grip == given.grip)
  claim (result == :dial_moved) == (step != :words and not has_dials)

  if step == :words { return :not_set_up }
  if in_hand != (Throw { ..given, grip: in_hand.grip }) { return :dial_moved }
  if step == :dials { :dials_set } else if in_hand == given { :ready } else { :die_turned }
}

// A die that's called ready adds just the pips that the hint names.
pub proof fn ready_is_safe(
  puzzle: Puzzle,
  missing: [Int],
  given: Hint,
  step: Step,
  in_hand: Throw,
) {
  require missing.size == puzzle.sheet.boxes.size and hint.find(puzzle, missing) == given

  claim if readiness(step, given.throw, in_hand) == :ready {
    given.pips.size == missing.size and every index, box in puzzle.sheet.boxes {
      box.pips_in(ink.prints_of(in_hand)) == given.pips[index]
    }
  }
}
