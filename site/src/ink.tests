import vectors { vec3 }
import extra/space { Quat }

fn faces(prints: [Print]) -> List<Int> { prints.map(print => Int(print.face)) }

// A die that's tipped forward by so many degrees, with its lowest edge at this height.
fn tipped(degrees: F64, height: F64 = 0.0) -> Pose {
  rotation = Quat.from_rotation_vector(vec3(-degrees.to_radians(), 0.0, 0.0))
  sunk = Pose(vec3(0.0, 0.0, 0.0), rotation)
  Pose(vec3(1.255, -0.005, height - sunk.clearance()), rotation)
}

test "a die that's dropped flat prints its underside, below its center" {
  expect prints_along([tipped(0.0, height: 1.0), tipped(0.0), tipped(0.0)], Grip())
    == [Print { face: 6, center: Spot { x: 125, y: -1 }, angle: -90, frame: 1 }]
}

test "an edge, or a level face in the air, prints nothing" {
  expect prints_along([tipped(45.0), tipped(5.0), tipped(0.0, height: 0.1)], Grip()).is_empty()
}

test "rocking prints once, but a face that leaves the paper and comes back prints again" {
  expect faces(prints_along([tipped(0.0), tipped(30.0), tipped(0.0)], Grip())) == [6]
  expect faces(prints_along([tipped(0.0), tipped(0.0, height: 0.5), tipped(0.0)], Grip())) == [6, 6]
  expect faces(prints_along([tipped(0.0), tipped(90.0), tipped(0.0)], Grip())) == [6, 5, 6]
}

test "a face is flat within a twentieth of an edge, whichever it is and whichever way it leans" {
  (turn, face) = each(
    (vec3(0.0, 0.0, 0.0), 6),
    (vec3(180.0, 0.0, 0.0), 1),
    (vec3(90.0, 0.0, 0.0), 2),
    (vec3(-90.0, 0.0, 0.0), 5),
    (vec3(0.0, 90.0, 0.0), 3),
    (vec3(0.0, -90.0, 0.0), 4),
  )

  // The die rests on an edge, and the opposite edge of the same face is this high.
  (height, is_flat) = each((0.049, true), (0.051, false))
  hinge = each(vec3(1.0, 0.0, 0.0), vec3(0.0, 1.0, 0.0)) * each(1.0, -1.0)
  rotation = Quat.from_rotation_vector(hinge * height.asin())
    .times(Quat.from_rotation_vector(turn.map(degrees => degrees.to_radians())))
  center = vec3(0.0, 0.0, (height + height.asin().cos()) / 2.0)
  expect faces(prints_along([Pose(center, rotation)], Grip())) == if is_flat { [face] } else { [] }
}

test "a face has to jump a quarter of an edge to print again" {
  (height, expected) = each((0.249, 1), (0.251, 2))
  expect prints_along([tipped(0.0), tipped(0.0, height), tipped(0.0)], Grip()).size == expected
}

test "a straight roll prints its faces in order, an edge's length apart" {
  prints = prints_of(Throw {})
  expect faces(prints) == [5, 1, 2, 6]
  for i in 1..prints.size {
    expect (prints[i].center.y - prints[i - 1].center.y - 100).abs() <= 8
  }
}

// The page says that a die which rolls straight prints the rolling order, less any faces that it
// hops over. So each edge's length that it goes ahead has to be one step on in that order.
fn expect_the_rolling_order(throw: Throw) {
  order = throw.grip.rolling_order()
  prints = prints_of(throw)
  aim = F64(throw.aim).to_radians()
  for i in 1..prints.size {
    (from, to) = (prints[i - 1].center, prints[i].center)
    ahead = F64(to.x - from.x) * aim.sin() + F64(to.y - from.y) * aim.cos()
    steps = (ahead / 100.0).round().to_int_clamped()
    place = order.find(prints[i - 1].face) else panic("a side face came down")
    expect steps != 0 and prints[i].face == order[(place + steps).floor_mod(4)]
  }
}

test "with no twist, every speed and tumble keeps to the rolling order" {
  var throw = Throw { speed: each(1..=40) }
  for tumble in -20..=20 {
    throw.set(:tumble, tumble)
    expect_the_rolling_order(throw)
  }
}

test "so does any grip, place and aim" (throw: Throw) {
  expect_the_rolling_order(Throw { ..throw, twist: 0 })
}

test "every throw ends with a print of the face opposite the one on top" (throw: Throw) {
  end = physics.path(throw).last() else panic("a path is never empty")
  upper = Side.all.first_where(side => end.normal(side).z > 0.99) else panic("it isn't level")
  last = prints_of(throw).last() else panic("it left no print")
  expect last.face + throw.grip.face(upper) == 7
}

test "turning the die changes the faces that print, and never their places" (throw: Throw) {
  turned = Throw { ..throw, grip: throw.grip.turned(:forward).turned(:clockwise) }
  expect prints_of(turned).map(print => print.center) == prints_of(throw).map(print => print.center)
}

test "a corner that strikes the paper leaves a speck" {
  path = physics.path(Throw { tumble: 8, twist: 8 })
  expect specks_along(path)[0].frame < prints_along(path, Grip())[0].frame
  expect specks_along(physics.path(Throw { speed: 1, tumble: 0 })).is_empty()
}

test "a throw straight up a line prints exactly on it" {
  throw = Throw { place: each(-50..=50), speed: 25, tumble: 17 }
  for print in prints_of(throw) { expect print.center.x == 10 * throw.place }
}

// The claim on spot_under allows for one rounding, and not for a drift that builds up in flight.
test "so does one at any speed and tumble" {
  var throw = Throw { place: -9, speed: each(1..=40) }
  for tumble in -20..=20 {
    throw.set(:tumble, tumble)
    for print in prints_of(throw) { expect print.center.x == -90 }
  }
}
