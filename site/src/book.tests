import ./attempt { Attempt }
import ./helpers/puzzles { expect_solvable }
import ./source { SetUp }

test "every sheet in the book can be solved in par" {
  expect_solvable(puzzles[each(0..12)])
  expect puzzles.size == 12
}

test "no sheet is solved by the usual set-up" {
  for puzzle in puzzles {
    var attempt = Attempt(puzzle.sheet)
    expect attempt.release(SetUp {}) and attempt.verdict() != :solved
  }
}

test "a throw up the right line of the fourth sheet's box puts nothing in it" {
  var attempt = Attempt(puzzles[3].sheet)
  expect attempt.release(SetUp { throw: Throw { place: -9, speed: 25, tumble: 17 } })
  expect attempt.sheet.boxes[0].right == -90
  expect attempt.sheet.boxes[0].total(attempt.prints()) == 0
}

test "the first sheet's note points up at the first print, and goes when that moves" {
  note = puzzles[0].notes.first_where(note => note.text == "it will land here ↑")
    else panic("it has no such note")
  prints = ink.prints_of(Throw {})
  expect note.is_true_of(prints) and 0 < prints[0].center.y - note.at.y < 120
  expect note.is_true_of(ink.prints_of(puzzles[0].solution[0]))
  expect not note.is_true_of(ink.prints_of(each(Throw { speed: 4 }, Throw { place: 20 })))
}
