// Everything that the player chooses. The settings are whole numbers, so that a throw can be
// repeated exactly.
import json { Json }
import ./die { Grip }

pub table Dial | label: Str | low: Int | high: Int {
  place        | "Place"    | -50      | 50
  aim          | "Aim"      | -45      | 45
  speed        | "Speed"    | 1        | 40
  tumble       | "Tumble"   | -20      | 20
  twist        | "Twist"    | -20      | 20
}

// A place is in tenths of the die's edge, and an aim is in degrees. Those and the twist are
// positive to the right, and the tumble is positive for topspin.
pub data Throw {
  grip: Grip = Grip(),
  place: Int where -50 <= it <= 50 = 0,
  aim: Int where -45 <= it <= 45 = 0,
  speed: Int where 1 <= it <= 40 = 16,
  tumble: Int where -20 <= it <= 20 = 6,
  twist: Int where -20 <= it <= 20 = 0,
}

pub Throw is Json

pub fn Throw.setting(self, dial: Dial) -> Int {
  match dial {
    :place => @place
    :aim => @aim
    :speed => @speed
    :tumble => @tumble
    :twist => @twist
  }
}

// Whether all five dials are the same, however the die is held.
pub fn Throw.has_dials_of(self, other: Throw) -> Bool {
  claim result == (Throw { ..self, grip: other.grip } == other)

  Dial.all.all(dial => @setting(dial) == other.setting(dial))
}

// A dial that's pushed past one of its ends stops there.
pub fn Throw.set(edit self, dial: Dial, wanted: Int) {
  claim @setting(dial) == wanted.clamp(dial.low, dial.high)
  claim every other: Dial { other == dial or @setting(other) == old @setting(other) }
  claim @grip == old @grip

  setting = wanted.clamp(dial.low, dial.high)
  match dial {
    :place => @place = setting
    :aim => @aim = setting
    :speed => @speed = setting
    :tumble => @tumble = setting
    :twist => @twist = setting
  }
}
