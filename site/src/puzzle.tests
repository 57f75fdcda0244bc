import ./attempt { Attempt }
import ./setter

test "following the hints solves a sheet, whichever of the setter's throws came first" {
  puzzle = setter.numbered(each(1..=20))
  var attempt = Attempt(puzzle.sheet)
  expect attempt.release(puzzle.solution[puzzle.par() - 1])
  while attempt.verdict() == :unfinished {
    expect attempt.release(puzzle.hint(attempt.prints()) else panic("the hints ran out"))
  }

  expect attempt.stars(puzzle.par()) == 3
}

test "a hint follows a throw of the player's own that had the same effect as the setter's" {
  puzzle = setter.numbered(4)
  own = Throw { ..puzzle.solution[0], place: -25 }
  expect puzzle.hint(ink.prints_of(own)) == puzzle.solution[1]
}

test "after any throw, hints either lead all the way or aren't offered" (own: Throw) {
  set_time_limit(2m)
  puzzle = setter.numbered(each(4, 9, 12))
  var attempt = Attempt.resumed(puzzle.sheet, [own], true)
  if puzzle.hint(attempt.prints()) is none { return }
  while attempt.verdict() == :unfinished {
    expect attempt.trails.size <= puzzle.par()
    expect attempt.release(puzzle.hint(attempt.prints()) else panic("the hints ran out"))
  }

  expect attempt.verdict() == :solved
}
