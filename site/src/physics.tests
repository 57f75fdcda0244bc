import ./die { Grip }

fn end_of(throw: Throw) -> Vector {
  (path(throw).last() else panic("a path is never empty")).center
}

fn expect_a_sound_path(throw: Throw) {
  poses = path(throw)
  expect poses.size < 7 * frames_per_second
  expect (poses[poses.size - 1].center.z - 0.5).abs() < 0.01
  for pose in poses {
    expect pose.clearance() > -0.1
    expect pose.center.z < 2.0
    expect (pose.right.cross(pose.far) - pose.top).length() < 1e-9
  }
}

test "a throw keeps its shape, stays above the paper and comes to rest on a face" (throw: Throw) {
  expect_a_sound_path(throw)
}

test "so does a throw at the ends of the dials" {
  expect_a_sound_path(Throw {
    speed: each(1, 40),
    tumble: each(-20, 0, 20),
    twist: each(-20, 0, 20),
  })
}

test "the way that the die is held doesn't change its path" {
  throw = Throw { speed: 25, tumble: 14, twist: -9 }
  expect path(throw) == path(Throw { ..throw, grip: Grip().turned(:left).turned(:forward) })
}

test "each dial does what its name says" {
  plain = end_of(Throw {})
  expect plain.x.abs() < 0.001
  expect (end_of(Throw { place: 20 }) - plain - vec3(2.0, 0.0, 0.0)).length() < 0.001
  aimed = end_of(Throw { aim: 45 })
  expect (aimed.x - (aimed.y - hand_y)).abs() < 0.001
  expect end_of(Throw { speed: 30 }).y > plain.y + 1.0
  expect end_of(Throw { tumble: 16 }).y > plain.y + 1.0
  expect end_of(Throw { tumble: -16 }).y < plain.y - 3.0
  expect end_of(Throw { twist: 5 }).x > 1.0
  expect end_of(Throw { twist: -5 }).x < -1.0
}

// How many corners are in the paper when the die first meets it.
fn first_contact(throw: Throw) -> Int {
  pose = path(throw).first_where(pose => pose.clearance() < 0.0) else panic("it never landed")
  pose.corners().count(corner => corner.z < 0.0)
}

test "a die lands on a face if it isn't turning, on an edge if it tumbles, and with a twist on a corner" {
  expect first_contact(Throw { tumble: 0 }) == 4
  expect first_contact(Throw { tumble: 8 }) == 2
  expect first_contact(Throw { tumble: 8, twist: 8 }) == 1
}
