import ./die { Turn }

test "changing the grip leaves every face pointing where it was" (turns: List<Turn>) {
  var grip = Grip()
  for turn in turns { grip = grip.turned(turn) }
  regripped = upright.regripped(Grip(), grip)
  for side in Side.all {
    expect regripped.normal(side) == upright.normal(Grip().side_of(grip.face(side)))
  }

  expect (regripped.toward(upright, 1.0).far - upright.far).length() < 1e-9
}
