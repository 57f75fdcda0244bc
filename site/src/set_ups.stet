// The set-up that was left on each sheet: how the die was held, and the five dials.
import json { Json }
import ./throw { Throw }

// is_unaided says whether the attempt had its third star when this was set up. If it hadn't, the
// set-up may be a hint's.
data Kept { throw: Throw, is_unaided: Bool }
pub Kept is Json

pub type SetUps { kept: Map<Int, Kept> = Map() }
pub SetUps is Json

pub fn SetUps.new() -> SetUps {
  claim every number: Int {
    every is_unaided: Bool { result.at(number, is_unaided) == Throw {} }
  }

  SetUps {}
}

// These are saved apart from the attempts, so a set-up can outlast the attempt that it was for.
pub fn SetUps.at(self, number: Int, is_unaided: Bool) -> Throw {
  left = @kept.get(number) else return Throw {}
  if is_unaided and not left.is_unaided { Throw {} } else { left.throw }
}

pub fn SetUps.keep(edit self, number: Int, throw: Throw, is_unaided: Bool) {
  claim @at(number, is_unaided) == throw and @at(number, false) == throw
  claim every other: Int { other == number or @kept.get(other) == old @kept.get(other) }

  // What may have come from a hint is never given to an attempt that has its third star.
  claim is_unaided or @at(number, true) == Throw {}

  @kept[number] = Kept { throw, is_unaided }
}
