import ./helpers/puzzles { expect_solvable }

test "the book comes first" {
  expect numbered(1) == book.puzzles[0] and numbered(12) == book.puzzles[11]
}

test "the next forty sheets can be solved in par, and each is new" {
  number = each(13..53)
  expect_solvable(numbered(number))
  expect numbered(number).sheet != numbered(number + 1).sheet
}

test "so can any other, and it's the same each time" (number: SheetNumber) {
  expect_solvable(numbered(number))
  expect numbered(number) == numbered(number)
}
