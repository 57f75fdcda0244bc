// A table of how the die rolls, for a few hundred mixes of speed, tumble and twist. Place only
// slides a trail and aim only swings it round, so each line stands for thousands of throws. A
// search can try all of those in the time that the physics would take over a few.
import ./die { Grip, Side }
import ./ink { Spot }
import ./physics
import ./throw { Throw }

// A side of the cube that comes down, and where. Which face that is depends on the grip.
pub data Slap { side: Side, center: Spot }

pub data Roll { throw: Throw, slaps: List<Slap> }

// Each line has a speed, a tumble and a twist, and then the face, x and y of each print that they
// make from the usual set-up. Working those out would add half a minute to a build, so rolls.tests
// does, and compares.
const lines: Str = embed "rolls.txt"

// These are all thrown straight, from the middle.
pub const all: List<Roll> = lines.lines().map(parse)

fn parse(line: Str) -> Roll {
  numbers = line.words().list().map(word => word.to_int() else panic("rolls.txt has only numbers"))
  slaps = numbers[3..].chunks(3).map(print => Slap {
    side: Grip().side_of(print[0]),
    center: Spot { x: print[1], y: print[2] },
  })

  Roll { throw: Throw { speed: numbers[0], tumble: numbers[1], twist: numbers[2] }, slaps }
}

// Rounding can leave a center that's been swung round this many spots from the real one.
pub const leeway = 2

// Swings a straight roll round the hand.
pub fn Roll.aimed(self, aim: Int) -> Roll {
  hand = ink.spot_under(physics.in_hand(@throw).center)
  (sine, cosine) = (F64(aim).to_radians().sin(), F64(aim).to_radians().cos())
  slaps = @slaps.map(slap => {
    (across, ahead) = (F64(slap.center.x - hand.x), F64(slap.center.y - hand.y))
    x = hand.x + nearest(across * cosine + ahead * sine)
    y = hand.y + nearest(ahead * cosine - across * sine)
    Slap { side: slap.side, center: Spot { x, y } }
  })

  Roll { throw: Throw { ..@throw, aim }, slaps }
}

fn nearest(spots: F64) -> Int {
  spots.round().to_int() else panic("a roll stays near the paper")
}
