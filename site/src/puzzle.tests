import ./attempt { Attempt }
import ./setter

test "following the hints solves a sheet, whichever of the setter's throws came first" {
  puzzle = setter.numbered(each(1..=20))
  var attempt = Attempt(puzzle.sheet)
  expect attempt.release(puzzle.solution[puzzle.par() - 1])
  while attempt.verdict() == :unfinished {
    expect attempt.release(puzzle.hint(attempt.prints()) else panic("the hints ran out"))
  }

  expect attempt.stars(puzzle.par()) == 3
}
