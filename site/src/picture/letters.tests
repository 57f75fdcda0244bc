// Where the letters are placed. pencil.tests checks that they're drawn there.
import random
import ../book
import ../physics
import ../rolls
import ../setter
import ../throw { Throw }
import ../words
import ./camera { on_paper }
import ./shapes

fn placed_among(prints: [Print], sheet: Sheet, die: Vector) -> List<(Text, Vector)> {
  placed = place(prints, sheet, spot_behind(die))
  placed.map(letter => (words.letter(letter.box), on_paper(letter.middle)))
}

pub fn placed_on(number: Int, throw: Throw) -> List<(Text, Vector)> {
  placed_among(ink.prints_of(throw), book.puzzles[number - 1].sheet, physics.in_hand(throw).center)
}

pub fn letters_on(number: Int, throw: Throw) -> List<Text> {
  placed_on(number, throw).map(((letter, _)) => letter)
}

expect letters_on(4, Throw { place: -21, tumble: 8 }) == ["A", "A"]

test "a mark on a line has the letter of the box to its right" {
  expect letters_on(12, Throw { place: -10 }) == ["H", "H", "E"]
  expect letters_on(12, Throw { place: -11 }) == ["G", "G", "D"]
}

// How near the line of sight to a point passes to the die's center.
fn sight_gap(point: Vector, die: Vector) -> F64 {
  (die - over_table.eye).cross((point - over_table.eye).normalize_or_zero()).length()
}

// Distances are in edges. A letter's disc reaches 0.27, the first mark's pips 0.44, and the die's
// corners 0.87, however it's turned.
fn is_by_die(print: Print, die: Vector) -> Bool {
  sight_gap(on_paper(print.center), die) < 0.87 + 0.27 + 0.72
}

fn expect_plain(prints: [Print], sheet: Sheet, die: Vector) {
  counted = prints.filter(print => sheet.box_at(print.center) is not none)
  placed = placed_among(prints, sheet, die)
  expect placed.size == counted.size
  for at, (letter, middle) in placed {
    own = counted[at]
    expect sheet.box_at(own.center).map(words.letter) == letter
    expect sheet.box_at(ink.spot_under(middle)).map(words.letter) == letter
    expect placed[..at].all(((_, other)) => (other - middle).length() > 0.55)
    expect shapes.Plane.flat(middle).disc(0.28).all(point => sight_gap(point, die) > 0.87)
    expect prints.all(print => (on_paper(print.center) - middle).length() > 0.35)

    // Its line runs through no other cross, and under no other box's letter.
    mark = on_paper(own.center)
    line = List.filled_by(11, step => mark.mix(middle, F64(step) / 10.0))
    others = prints.filter(print => print != own).map(print => on_paper(print.center))
    on_line = placed.filter(((_, other)) => line.any(point => (point - other).length() <= 0.27))
    expect others.all(cross => line.all(point => (point - cross).length() > 0.2))
    expect on_line.all(((name, _)) => name == letter)

    // Where the die takes up the room beside a mark, the line may be all there is to go by.
    expect on_line.size == 1 or counted.any(print => is_by_die(print, die))
    if is_by_die(own, die) { continue }
    expect (on_paper(prints[0].center) - middle).length() > 0.71

    // The only cross that may be about as near as its own is one that has the same letter.
    rivals = others.filter(cross => (cross - middle).length() < (mark - middle).length() + 0.1)
    expect rivals.all(cross => sheet.box_at(ink.spot_under(cross)) == sheet.box_at(own.center))
  }
}

test "each mark that counts has its letter in its box, in plain sight, and plainly its own" (
  throw: Throw,
) {
  prints = ink.prints_of(throw)
  for puzzle in book.puzzles {
    expect_plain(prints, puzzle.sheet, physics.in_hand(throw).center)
  }
}

test "so it does where the die crowds a box, or is far off to one side" {
  (number, place, aim, speed, tumble, twist) = each(
    (7, -11, -22, 16, -13, -12),
    (7, 7, -41, 21, -19, -2),
    (7, 4, -40, 8, 5, 9),
    (7, 0, 0, 1, 4, 0),
    (8, -44, -27, 14, -7, -13),
  )

  throw = Throw { place, aim, speed, tumble, twist }
  expect_plain(ink.prints_of(throw), book.puzzles[number - 1].sheet, physics.in_hand(throw).center)
}

// Letters clash in few throws, so this takes many from the table of rolls, which needs no physics.
test "so it does in every kind of roll, from anywhere and at any aim" {
  number = each(1..=20)
  sheet = setter.numbered(number).sheet
  var rng = random.new(number)
  for straight in rolls.all {
    for _ in 0..20 {
      (roll, place) = (straight.aimed(rng.below(91) - 45), rng.below(101) - 50)
      var prints = List<Print>()
      for frame, slap in roll.slaps {
        center = ink.Spot { x: slap.center.x + 10 * place, y: slap.center.y }
        prints.push(Print { face: 6, center, angle: 0, frame })
      }

      expect_plain(prints, sheet, physics.in_hand(Throw { ..roll.throw, place }).center)
    }
  }
}
