import ./die { Face }

const west = Box { left: -200, right: 0, near: 100, far: 300, target: 7 }
const east = Box { left: 0, right: 200, near: 100, far: 300, target: 0 }

fn stamp(face: Face, x: Int, y: Int) -> Print {
  Print { face, center: Spot { x, y }, angle: 0, frame: 0 }
}

test "a print counts in full where its center is, however much of it is outside" {
  prints = [stamp(6, -1, 299), stamp(5, -201, 200), stamp(4, -100, 300), stamp(3, -200, 100)]
  expect west.faces(prints) == [6, 3]
  expect west.total(prints) == 9
  expect east.total(prints) == 0
}

test "a center on the line between two boxes counts in just one" {
  expect west.total([stamp(2, 0, 200)]) == 0
  expect east.total([stamp(2, 0, 200)]) == 2
}

test "boxes may touch, but not overlap" {
  expect Sheet.of([west, east]) is not none
  expect Sheet.of([west, Box { ..east, left: -1 }]) is none
}

test "a sheet is solved by exact totals, and spoiled by one pip too many" {
  sheet = Sheet.of([west, east]) else panic("they overlap")
  expect sheet.verdict([]) == :unfinished
  expect sheet.verdict([stamp(3, -50, 200), stamp(3, -50, 200)]) == :unfinished
  expect sheet.verdict([stamp(3, -50, 200), stamp(4, -50, 200), stamp(6, 0, 900)]) == :solved
  expect sheet.verdict([stamp(4, -50, 200), stamp(4, -50, 200)]) == :spoiled
  expect sheet.verdict([stamp(3, -50, 200), stamp(4, -50, 200), stamp(1, 50, 200)]) == :spoiled
}
