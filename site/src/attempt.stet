// One try at a sheet: the throws so far, and the prints that they left.
import ./ink { Print, Speck }
import ./physics
import ./sheet { Sheet, Verdict }
import ./source { SetUp }
import ./throw { Throw }

// Only a throw can make a trail, so the same throw always has the same prints.
pub type Trail {
  pub readonly set_up: SetUp,
  pub readonly prints: List<Print>,
  pub readonly specks: List<Speck>,
}
  claim @prints == ink.prints_of(@set_up.throw)
  claim ink.are_in_order(@prints)
  claim @specks == ink.specks_along(physics.path(@set_up.throw))

pub fn Trail.new(set_up: SetUp) -> Trail {
  claim result.set_up == set_up

  path = physics.path(set_up.throw)
  Trail {
    set_up,
    prints: ink.prints_along(path, set_up.throw.grip),
    specks: ink.specks_along(path),
  }
}

pub proof fn identical_throws_print_alike(one: Trail, other: Trail) {
  claim if one.set_up.throw == other.set_up.throw { one.prints == other.prints }
}

pub type Attempt {
  pub readonly sheet: Sheet,
  pub readonly trails: List<Trail> = [],
  // It's true until a throw is taken back or a hint is given.
  pub readonly is_unaided: Bool = true,
}
  // No throw was made on a sheet that was already solved or spoiled.
  claim every made in 0..@trails.size { @sheet.verdict(prints_in(@trails[..made])) == :unfinished }
  // Only starting over, which makes a new attempt, can win back the star for using no help.
  claim every method {
    identical(@sheet, old @sheet) and (old @is_unaided or not @is_unaided)
  }

fn prints_in(trails: [Trail]) -> List<Print> {
  claim result == trails.map(trail => trail.set_up.throw).flat_map(ink.prints_of)

  trails.flat_map(trail => trail.prints)
}

pub fn Attempt.new(sheet: Sheet) -> Attempt {
  claim identical(result.sheet, sheet) and result.trails.is_empty() and result.is_unaided

  Attempt { sheet }
}

// Picks up a saved attempt by making its throws again.
pub fn Attempt.resumed(sheet: Sheet, set_ups: [SetUp], is_unaided: Bool) -> Attempt {
  spec throws = set_ups.map(set_up => set_up.throw)
  claim identical(result.sheet, sheet) and result.is_unaided == is_unaided

  // They're made in order, and the only ones left out are those after the sheet was settled.
  claim result.trails.size <= set_ups.size and result.set_ups() == set_ups[..result.trails.size]
  claim result.trails.size == set_ups.size or result.verdict() != :unfinished

  // Throws whose prints add up to the totals can't spoil the sheet on the way.
  claim if every box in sheet.boxes { box.pips_in(throws.flat_map(ink.prints_of)) == box.target } {
    if result.verdict() returns verdict { verdict == :solved }
  }

  var attempt = Attempt { sheet, is_unaided }
  for at, set_up in set_ups {
    // Once one throw is refused so are the rest, so those that were made are always the first.
    invariant attempt.trails.size <= at and attempt.set_ups() == set_ups[..attempt.trails.size]
    invariant attempt.trails.size == at or attempt.verdict() != :unfinished

    _ = attempt.release(set_up)
  }

  prove attempt.throws() == throws[..attempt.trails.size]
  proof early_throws_add_no_more(sheet, throws, attempt.trails.size)
  attempt
}

proof fn early_throws_add_no_more(sheet: Sheet, throws: [Throw], made: Int) {
  require 0 <= made <= throws.size

  claim every box in sheet.boxes {
    box.pips_in(throws[..made].flat_map(ink.prints_of))
      <= box.pips_in(throws.flat_map(ink.prints_of))
  }
}

// Making an attempt's throws again gives back that very attempt.
pub proof fn resumes_as_it_was_left(left: Attempt) {
  claim if Attempt.resumed(left.sheet, left.set_ups(), left.is_unaided) returns resumed {
    resumed == left
  }

  if Attempt.resumed(left.sheet, left.set_ups(), left.is_unaided) returns resumed {
    spec made = resumed.trails.size

    // The sheet was unfinished before each of the throws, so none of them is refused this time.
    prove identical(resumed.trails[..], left.trails[..made])
  }
}

pub fn Attempt.throws(self) -> List<Throw> { @trails.map(trail => trail.set_up.throw) }

pub fn Attempt.set_ups(self) -> List<SetUp> { @trails.map(trail => trail.set_up) }

pub fn Attempt.prints(self) -> List<Print> {
  claim result == @throws().flat_map(ink.prints_of)

  prints_in(@trails)
}

pub fn Attempt.verdict(self) -> Verdict {
  claim (result == :solved) == every box in @sheet.boxes { box.total(@prints()) == box.target }
  claim (result == :spoiled) == any box in @sheet.boxes { box.total(@prints()) > box.target }

  @sheet.verdict(@prints())
}

// Returns false if the sheet is solved or spoiled, since more ink could only do harm.
pub fn Attempt.release(edit self, set_up: SetUp) -> Bool {
  claim result == (old @verdict() == :unfinished)
  claim if result { @prints() == old @prints() + ink.prints_of(set_up.throw) }
  claim if result { @set_ups() == old @set_ups() + [set_up] } else { identical(self, old self) }
  claim @is_unaided == old @is_unaided

  if @verdict() != :unfinished { return false }
  @trails.push(Trail(set_up))
  true
}

// Lifts the last throw's prints off the paper, and returns them.
pub fn Attempt.take_back(edit self) -> Trail? {
  claim (result is none) == old @trails.is_empty()
  claim if result is some(trail) { @trails + [trail] == old @trails and not @is_unaided }
  claim if result is none { identical(self, old self) } else { @verdict() == :unfinished }

  trail = try @trails.pop()
  @is_unaided = false
  trail
}

pub fn Attempt.note_hint(edit self) {
  claim not @is_unaided and identical(@trails, old @trails)

  @is_unaided = false
}

// The prints that are on the paper when the last throw has reached this frame.
pub fn Attempt.prints_until(self, frame: Int) -> List<Print> {
  // Once the last throw is over, nothing is left out.
  claim if @trails.last() is some(trail) and trail.prints.all(print => print.frame <= frame) {
    result == @prints()
  }

  // Until then they appear in order, and just those that the last throw has yet to make are
  // missing.
  spec to_come = if @trails.last() is some(trail) {
    trail.prints.count(print => print.frame > frame)
  } else {
    0
  }

  claim result.size == @prints().size - to_come
  claim result == @prints()[..result.size]

  last = @trails.last() else return []
  proof come_in_order(last.prints, frame)
  earlier = prints_in(@trails[..@trails.size - 1])
  prove @prints() == earlier + last.prints
  earlier + last.prints.filter(print => print.frame <= frame)
}

proof fn come_in_order(prints: [Print], frame: Int) {
  require ink.are_in_order(prints)

  spec made = prints.filter(print => print.frame <= frame)
  claim made == prints[..made.size]

  if prints.size > 0 { come_in_order(prints[..prints.size - 1], frame) }
}

// One star is for solving the sheet, one for doing it within par, and one for doing it unaided.
pub type Star = solved | within_par | unaided

pub fn Attempt.awards(self, par: Int) -> List<Star> {
  spec is_solved = every box in @sheet.boxes { box.total(@prints()) == box.target }
  claim result.has(:solved) == is_solved
  claim result.has(:within_par) == (is_solved and @trails.size <= par)
  claim result.has(:unaided) == (is_solved and @is_unaided)

  if @verdict() != :solved { return [] }
  var earned: List<Star> = [:solved]
  if @trails.size <= par { earned.push(:within_par) }
  if @is_unaided { earned.push(:unaided) }
  earned
}

pub type Stars = Int where 0 <= it <= 3

pub fn Attempt.stars(self, par: Int) -> Stars {
  claim (result > 0) == every box in @sheet.boxes { box.total(@prints()) == box.target }
  claim (result == 3) == (result > 0 and @trails.size <= par and @is_unaided)
  claim (result == 1) == (result > 0 and @trails.size > par and not @is_unaided)

  @awards(par).size
}
