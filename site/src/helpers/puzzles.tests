// A check that the tests of the book's sheets and of the die's own share.
import ../attempt { Attempt }
import ../puzzle { Puzzle }
import ../source { SetUp }

pub fn expect_solvable(puzzle: Puzzle) {
  var attempt = Attempt(puzzle.sheet)
  for throw in puzzle.solution { expect attempt.release(SetUp { throw }) }
  expect attempt.stars(puzzle.par()) == 3
}
