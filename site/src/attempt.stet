// One try at a sheet: the throws so far, and the prints that they left.
import ./ink { Print, Speck }
import ./physics
import ./sheet { Sheet, Verdict }
import ./throw { Throw }

// Only a throw can make a trail, so the same throw always has the same prints.
pub type Trail {
  pub readonly throw: Throw,
  pub readonly prints: List<Print>,
  pub readonly specks: List<Speck>,
}
  claim @prints == ink.prints_of(@throw)

pub fn Trail.new(throw: Throw) -> Trail {
  path = physics.path(throw)
  Trail { throw, prints: ink.prints_along(path, throw.grip), specks: ink.specks_along(path) }
}

pub proof fn identical_throws_print_alike(one: Trail, other: Trail) {
  claim if one.throw == other.throw { one.prints == other.prints }
}

pub type Attempt {
  pub readonly sheet: Sheet,
  pub readonly trails: List<Trail> = [],
  // It's true until a throw is taken back or a hint is given.
  pub readonly is_unaided: Bool = true,
}

pub fn Attempt.new(sheet: Sheet) -> Attempt { Attempt { sheet } }

// Picks up a saved attempt by making its throws again.
pub fn Attempt.resumed(sheet: Sheet, throws: [Throw], is_unaided: Bool) -> Attempt {
  var attempt = Attempt { sheet, is_unaided }
  for throw in throws { _ = attempt.release(throw) }
  attempt
}

pub fn Attempt.prints(self) -> List<Print> { @trails.flat_map(trail => trail.prints) }

pub fn Attempt.verdict(self) -> Verdict { @sheet.verdict(@prints()) }

// Returns false if the sheet is solved or spoiled, since more ink could only do harm.
pub fn Attempt.release(edit self, throw: Throw) -> Bool {
  claim result == (old @verdict() == :unfinished)
  claim if result { @prints() == old @prints() + ink.prints_of(throw) }
  claim if result { @trails.size == old @trails.size + 1 } else { identical(self, old self) }
  claim identical(@sheet, old @sheet)

  if @verdict() != :unfinished { return false }
  @trails.push(Trail(throw))
  true
}

// Lifts the last throw's prints off the paper, and returns them.
pub fn Attempt.take_back(edit self) -> Trail? {
  claim (result is none) == old @trails.is_empty()
  claim if result is some(trail) { @trails + [trail] == old @trails and not @is_unaided }
  claim identical(@sheet, old @sheet)

  trail = try @trails.pop()
  @is_unaided = false
  trail
}

pub fn Attempt.note_hint(edit self) { @is_unaided = false }

// The prints that are on the paper when the last throw has reached this frame.
pub fn Attempt.prints_until(self, frame: Int) -> List<Print> {
  // Once the last throw is over, nothing is left out.
  claim if @trails.last() is some(trail) and trail.prints.all(print => print.frame <= frame) {
    result == @prints()
  }

  last = @trails.last() else return []
  earlier = @trails[..@trails.size - 1].flat_map(trail => trail.prints)
  earlier + last.prints.filter(print => print.frame <= frame)
}

pub type Stars = Int where 0 <= it <= 3

// One star is for solving the sheet, one for doing it within par, and one for doing it unaided.
pub fn Attempt.stars(self, par: Int) -> Stars {
  claim (result > 0) == every box in @sheet.boxes { box.total(@prints()) == box.target }
  claim if result == 3 { @trails.size <= par and @is_unaided }

  if @verdict() != :solved { return 0 }
  1 + [@trails.size <= par, @is_unaided].count(is_earned => is_earned)
}
