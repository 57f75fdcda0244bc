import ./attempt { Attempt }
import ./solving { expect_solvable }

test "every sheet in the book can be solved in par" {
  expect_solvable(puzzles[each(0..12)])
  expect puzzles.size == 12
}

test "no sheet is solved by the throw that it opens with" {
  for puzzle in puzzles {
    var attempt = Attempt(puzzle.sheet)
    expect attempt.release(Throw {}) and attempt.verdict() != :solved
  }
}
