// The set-up that was left on each sheet: how the die was held, and the five dials.
import json { Json }
import ./source { SetUp, Source }
import ./throw { Throw }

// is_unaided says whether the attempt had its third star when this was set up. If it hadn't, the
// set-up may be a hint's.
data Kept { throw: Throw, source: Source? = none, is_unaided: Bool }
pub Kept is Json

pub type SetUps { kept: Map<Int, Kept> = Map() }
pub SetUps is Json

pub fn SetUps.new() -> SetUps {
  claim every number: Int {
    every is_unaided: Bool { result.at(number, is_unaided) == SetUp {} }
  }

  SetUps {}
}

// These are saved apart from the attempts, so a set-up can outlast the attempt that it was for.
pub fn SetUps.at(self, number: Int, is_unaided: Bool) -> SetUp {
  left = @kept.get(number) else return SetUp {}
  if is_unaided and not left.is_unaided { return SetUp {} }
  SetUp { throw: left.throw, source: left.source else Source.assumed(left.is_unaided) }
}

pub fn SetUps.keep(edit self, number: Int, set_up: SetUp, is_unaided: Bool) {
  claim @at(number, is_unaided) == set_up and @at(number, false) == set_up
  claim every other: Int { other == number or @kept.get(other) == old @kept.get(other) }

  // What may have come from a hint is never given to an attempt that has its third star.
  claim is_unaided or @at(number, true) == SetUp {}

  @kept[number] = Kept { throw: set_up.throw, source: set_up.source, is_unaided }
}
