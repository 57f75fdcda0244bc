import ./die { Turn }

test "changing the grip leaves every face pointing where it was" (turns: List<Turn>) {
  var grip = Grip()
  for turn in turns { grip = grip.turned(turn) }
  regripped = upright.regripped(Grip(), grip)
  for side in Side.all {
    expect regripped.normal(side) == upright.normal(Grip().side_of(grip.face(side)))
  }

  expect (regripped.toward(upright, 1.0).far - upright.far).length() < 1e-9
}

test "each side is a unit square, half an edge out from the center" {
  pose = Pose(vec3(3.0, -2.0, 1.5), Quat.from_rotation_vector(vec3(0.3, -0.7, 1.1)))
  side = each(Side.all)
  corners = pose.corners_of(side)
  for i, corner in corners {
    expect ((corner - corners[(i + 1) % 4]).length() - 1.0).abs() < 1e-9
    expect ((corner - pose.center).length_squared() - 0.75).abs() < 1e-9
    expect ((corner - pose.center).dot(pose.normal(side)) - 0.5).abs() < 1e-9
    expect pose.corners().count(other => (other - corner).length() < 1e-9) == 1
  }
}
