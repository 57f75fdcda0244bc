// Each is told apart by its place, which is its position in the list.
fn candidates_of(all_pips: [List<Int>]) -> List<Candidate> {
  List.filled_by(all_pips.size, place => Candidate {
    throw: Throw { place },
    pips: all_pips[place],
  })
}

test "one throw that finishes is better than two" {
  expect first_throw(candidates_of([[1, 0], [0, 2], [1, 2]]), [1, 2])?.place == 2
}

test "a throw that scores most is passed over if it leads nowhere, or the long way round" {
  expect first_throw(candidates_of([[7], [3]]), [9])?.place == 1
  expect first_throw(candidates_of([[6], [1], [4]]), [8])?.place == 2
}

test "a throw that would take any box over isn't used" {
  expect first_throw(candidates_of([[6, 1], [3, 0]]), [6, 0])?.place == 1
}

test "there's no answer if no run adds up" {
  expect first_throw(candidates_of([[2, 0], [4, 1]]), each([5, 1], [2, 1])) is none
  expect first_throw([], [1]) is none
}
