fn faces(grip: Grip) -> List<Face> { Side.all.map(side => grip.face(side)) }

test "each turn moves the faces as a hand would" {
  // These are the top, bottom, near, far, left and right.
  expect faces(Grip()) == [1, 6, 2, 5, 4, 3]
  expect faces(Grip().turned(:forward)) == [2, 5, 6, 1, 4, 3]
  expect faces(Grip().turned(:back)) == [5, 2, 1, 6, 4, 3]
  expect faces(Grip().turned(:left)) == [3, 4, 2, 5, 1, 6]
  expect faces(Grip().turned(:right)) == [4, 3, 2, 5, 6, 1]
  expect faces(Grip().turned(:clockwise)) == [1, 6, 3, 4, 2, 5]
  expect faces(Grip().turned(:counterclockwise)) == [1, 6, 4, 3, 5, 2]
}

test "turning reaches 24 positions, and no more" {
  var reached = Set.of([Grip()])
  for _ in 0..6 {
    for grip in copy reached {
      for turn in Turn.all { reached.add(grip.turned(turn)) }
    }
  }

  expect reached.size == 24
  for grip in reached {
    expect Grip.showing(grip.face(:top), grip.face(:near)) == grip
  }
}

test "the rolling order is what's underneath after each tip forward" (turns: List<Turn>) {
  var grip = Grip()
  for turn in turns { grip = grip.turned(turn) }
  for face in copy grip.rolling_order() {
    expect grip.face(:bottom) == face
    grip = grip.turned(:forward)
  }
}

test "a saved grip is read back only if a real die could be held that way" {
  expect json.try_decode<Grip>(`{"top": 1, "near": 2, "right": 3}`) == Grip()
  expect json.try_decode<Grip>(`{"top": 1, "near": 2, "right": 4}`) is none
  expect json.try_decode<Grip>(`{"top": 1, "near": 6, "right": 3}`) is none
}
