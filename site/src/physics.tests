import ./die { Grip, Side }
import ./ink

fn end_of(throw: Throw) -> Vector {
  (path(throw).last() else panic("a path is never empty")).center
}

fn expect_a_sound_path(throw: Throw) {
  poses = path(throw)
  expect poses.size < 7 * frames_per_second
  expect (poses[poses.size - 1].center.z - 0.5).abs() < 0.01
  for pose in poses {
    expect pose.clearance() > -0.1
    expect pose.center.z < 2.0
    expect (pose.right.length() - 1.0).abs() < 1e-9 and (pose.far.length() - 1.0).abs() < 1e-9
    expect pose.right.dot(pose.far).abs() < 1e-9
    expect (pose.right.cross(pose.far) - pose.top).length() < 1e-9
  }
}

test "a throw keeps its shape, stays above the paper and comes to rest on a face" (throw: Throw) {
  expect_a_sound_path(throw)
}

test "so does a throw at the ends of the dials" {
  expect_a_sound_path(Throw {
    speed: each(1, 40),
    tumble: each(-20, 0, 20),
    twist: each(-20, 0, 20),
  })
}

// The next test checks that place and aim make no other difference, so this covers every kind of
// throw.
test "so does every speed, tumble and twist" {
  set_time_limit(5m)
  var throw = Throw { speed: each(1..=40) }
  for tumble in -20..=20 {
    for twist in -20..=20 {
      throw.set(:tumble, tumble)
      throw.set(:twist, twist)
      expect_a_sound_path(throw)
    }
  }
}

test "place and aim only move and turn where a throw ends" (throw: Throw) {
  straight = end_of(Throw { ..throw, place: 0, aim: 0 }) - vec3(0.0, hand_y, 0.0)
  aim = F64(throw.aim).to_radians()
  (x, y) = (
    straight.x * aim.cos() + straight.y * aim.sin(),
    straight.y * aim.cos() - straight.x * aim.sin(),
  )
  expect (end_of(throw) - vec3(F64(throw.place) / 10.0 + x, hand_y + y, straight.z)).length() < 0.01
}

test "the way that the die is held doesn't change its path" {
  throw = Throw { speed: 25, tumble: 14, twist: -9 }
  expect path(throw) == path(Throw { ..throw, grip: Grip().turned(:left).turned(:forward) })
}

test "each dial does what its name says" {
  usual = end_of(Throw {})
  expect usual.x.abs() < 0.001
  expect (end_of(Throw { place: 20 }) - usual - vec3(2.0, 0.0, 0.0)).length() < 0.001
  aimed = end_of(Throw { aim: 45 })
  expect (aimed.x - (aimed.y - hand_y)).abs() < 0.001
  expect end_of(Throw { speed: 30 }).y > usual.y + 1.0
  expect end_of(Throw { tumble: 16 }).y > usual.y + 1.0
  expect end_of(Throw { tumble: -16 }).y < usual.y - 3.0
  expect end_of(Throw { twist: 5 }).x > 1.0
  expect end_of(Throw { twist: -5 }).x < -1.0
}

// How many corners are in the paper when the die first meets it.
fn first_contact(throw: Throw) -> Int {
  pose = path(throw).first_where(pose => pose.clearance() < 0.0) else panic("it never landed")
  pose.corners().count(corner => corner.z < 0.0)
}

test "a die lands on a face if it isn't turning, on an edge if it tumbles, and with a twist on a corner" {
  expect first_contact(Throw { tumble: 0 }) == 4
  expect first_contact(Throw { tumble: 8 }) == 2
  expect first_contact(Throw { tumble: 8, twist: 8 }) == 1
}

// Prints are read off the frames, and their claims say nothing of what happens between two. This
// watches every step, and a face that gets within 0.04 has to have printed by the next frame.
fn expect_no_slap_to_be_missed(throw: Throw) {
  prints = ink.prints_of(throw)
  var body = released(throw)
  for frame in 1..path(throw).size {
    latest = prints.last_where(print => print.frame <= frame)
    for _ in 0..steps_per_frame {
      body.step()
      pose = body.pose()
      for side in Side.all {
        if pose.corners_of(side).all(corner => corner.z <= 0.04) {
          expect latest?.face == throw.grip.face(side)
        }
      }
    }
  }
}

test "a face that lands between two frames prints, unless it only skims the paper" (throw: Throw) {
  expect_no_slap_to_be_missed(throw)
}

test "so it does in the throws whose skimming faces come nearest" {
  (speed, tumble, twist) = each((28, 14, -5), (16, 16, -11), (32, 16, -11), (38, 20, 0))
  var throw = Throw {}
  throw.set(:speed, speed)
  throw.set(:tumble, tumble)
  throw.set(:twist, twist)
  expect_no_slap_to_be_missed(throw)
}
