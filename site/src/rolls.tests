// The table begins with an even spread of mixes, and has the plainest first.
fn spread() -> List<Throw> {
  var throws = List<Throw>()
  for twist in [0, 4, -4, 10, -10, 17, -17] {
    for tumble in [8, 4, 0, 14, 20, -14] {
      for speed in 4..=40 by 4 { throws.push(Throw { speed, tumble, twist }) }
    }
  }

  throws
}

// Only a hop puts opposite faces side by side, and hops are too rare for a spread to find them.
test "after its spread, the table has the mixes that hop over just one face" {
  expect all[..spread().size].map(roll => roll.throw) == spread()
  for roll in all[spread().size..] {
    sides = roll.slaps.map(slap => slap.side)
    expect List.filled_by(sides.size - 1, at => sides[at + 1] == die.opposite(sides[at])).has(true)
  }
}

fn line_for(throw: Throw) -> Text {
  prints = ink.prints_of(throw).map(print => "  {print.face} {print.center.x} {print.center.y}")
  "{throw.speed} {throw.tumble} {throw.twist}{prints.join("")}"
}

test "the table has just what the physics prints" {
  set_time_limit(2m)
  expect lines.lines().map(line => Text(line)) == all.map(roll => line_for(roll.throw))
}

test "a roll that's aimed and placed prints where the table says, within its leeway" {
  set_time_limit(2m)
  aim = each(-9..=9) * 5
  for index, straight in all {
    roll = straight.aimed(aim)
    place = (index + aim / 5 + 9) % 21 * 5 - 50
    prints = ink.prints_of(Throw { ..roll.throw, place })
    expect prints.map(print => print.face) == roll.slaps.map(slap => Grip().face(slap.side))
    for at, slap in roll.slaps {
      expect (prints[at].center.x - slap.center.x - 10 * place).abs() <= leeway
      expect (prints[at].center.y - slap.center.y).abs() <= leeway
    }
  }
}
