import random
import test_tabs { BrowserTab }
import ../book
import ../ink
import ../physics
import ../helpers/page { color_at, open_sheet, set_dials, tags, throw_die }
import ../rolls
import ../setter
import ../throw { Throw }

fn placed_among(prints: [Print], sheet: Sheet, die: Vector) -> List<(Text, Vector)> {
  placed = letters.place(prints, sheet, letters.spot_behind(die))
  placed.map(letter => (words.letter(letter.box), on_paper(letter.middle)))
}

fn placed_on(number: Int, throw: Throw) -> List<(Text, Vector)> {
  placed_among(ink.prints_of(throw), book.puzzles[number - 1].sheet, physics.in_hand(throw).center)
}

fn letters_on(number: Int, throw: Throw) -> List<Text> {
  placed_on(number, throw).map(((letter, _)) => letter)
}

expect letters_on(4, Throw { place: -21, tumble: 8 }) == ["A", "A"]

test "a mark on a line has the letter of the box to its right" {
  expect letters_on(12, Throw { place: -10 }) == ["H", "H", "E"]
  expect letters_on(12, Throw { place: -11 }) == ["G", "G", "D"]
}

// How near the line of sight to a point passes to the die's center.
fn sight_gap(point: Vector, die: Vector) -> F64 {
  (die - over_table.eye).cross((point - over_table.eye).normalize_or_zero()).length()
}

// Distances are in edges. A letter's disc reaches 0.27, the first mark's pips 0.44, and the die's
// corners 0.87, however it's turned.
fn is_by_die(print: Print, die: Vector) -> Bool {
  sight_gap(on_paper(print.center), die) < 0.87 + 0.27 + 0.72
}

fn expect_plain(prints: [Print], sheet: Sheet, die: Vector) {
  counted = prints.filter(print => sheet.box_at(print.center) is not none)
  placed = placed_among(prints, sheet, die)
  expect placed.size == counted.size
  for at, (letter, middle) in placed {
    own = counted[at]
    expect sheet.box_at(own.center).map(words.letter) == letter
    expect sheet.box_at(ink.spot_under(middle)).map(words.letter) == letter
    expect placed[..at].all(((_, other)) => (other - middle).length() > 0.55)
    expect shapes.Plane.flat(middle).disc(0.28).all(point => sight_gap(point, die) > 0.87)
    expect prints.all(print => (on_paper(print.center) - middle).length() > 0.35)

    // Its line runs through no other cross, and under no other box's letter.
    mark = on_paper(own.center)
    line = List.filled_by(11, step => mark.mix(middle, F64(step) / 10.0))
    others = prints.filter(print => print != own).map(print => on_paper(print.center))
    on_line = placed.filter(((_, other)) => line.any(point => (point - other).length() <= 0.27))
    expect others.all(cross => line.all(point => (point - cross).length() > 0.2))
    expect on_line.all(((name, _)) => name == letter)

    // Where the die takes up the room beside a mark, the line may be all there is to go by.
    expect on_line.size == 1 or counted.any(print => is_by_die(print, die))
    if is_by_die(own, die) { continue }
    expect (on_paper(prints[0].center) - middle).length() > 0.71

    // The only cross that may be about as near as its own is one that has the same letter.
    rivals = others.filter(cross => (cross - middle).length() < (mark - middle).length() + 0.1)
    expect rivals.all(cross => sheet.box_at(ink.spot_under(cross)) == sheet.box_at(own.center))
  }
}

test "each mark that counts has its letter in its box, in plain sight, and plainly its own" (
  throw: Throw,
) {
  prints = ink.prints_of(throw)
  for puzzle in book.puzzles {
    expect_plain(prints, puzzle.sheet, physics.in_hand(throw).center)
  }
}

test "so it does where the die crowds a box, or is far off to one side" {
  (number, place, aim, speed, tumble, twist) = each(
    (7, -11, -22, 16, -13, -12),
    (7, 7, -41, 21, -19, -2),
    (7, 4, -40, 8, 5, 9),
    (7, 0, 0, 1, 4, 0),
    (8, -44, -27, 14, -7, -13),
  )

  throw = Throw { place, aim, speed, tumble, twist }
  expect_plain(ink.prints_of(throw), book.puzzles[number - 1].sheet, physics.in_hand(throw).center)
}

// Letters clash in few throws, so this takes many from the table of rolls, which needs no physics.
test "so it does in every kind of roll, from anywhere and at any aim" {
  number = each(1..=20)
  sheet = setter.numbered(number).sheet
  var rng = random.new(number)
  for straight in rolls.all {
    for _ in 0..20 {
      (roll, place) = (straight.aimed(rng.below(91) - 45), rng.below(101) - 50)
      var prints = List<Print>()
      for frame, slap in roll.slaps {
        center = ink.Spot { x: slap.center.x + 10 * place, y: slap.center.y }
        prints.push(Print { face: 6, center, angle: 0, frame })
      }

      expect_plain(prints, sheet, physics.in_hand(Throw { ..roll.throw, place }).center)
    }
  }
}

// A letter is orange, on a white disc with a gray rim. Anything on top would add another color.
fn expect_drawn_whole(tab: BrowserTab, middle: Vector) {
  disc = shapes.Plane.flat(middle)
  colors = (disc.disc(0.1) + disc.disc(0.22)).map(point => color_at(tab, point))
  expect colors.any(color => color.r > color.b + 90)
  for color in colors {
    is_white_or_orange = color.r >= 179 and color.r - color.g >= color.g - color.b
    expect is_white_or_orange and (color.r > color.g or color.b >= 250)
  }
}

test "a line joins a letter to its mark's cross" with test_tabs {
  tab = open_sheet(1)
  tab.click("Turn clockwise")
  (_, middle) = placed_on(1, Throw {})[0]
  mark = on_paper(ink.prints_of(Throw {})[0].center)
  expect [0.2, 0.4, 0.55].all(part => color_at(tab, mark.mix(middle, part)).r < 90)
}

// In the first two throws a pair of marks lie close together, and in the last one lies by the die.
test "no letter is hidden by another, or by the die in the hand" with test_tabs {
  set_time_limit(2m)
  (number, throw, expected, totals) = each<(Int, Throw, List<Text>, List<Text>)>(
    (
      7,
      Throw { place: -38, aim: 25, speed: 38, tumble: -7, twist: -2 },
      ["A", "B"],
      ["A 3/0", "B 1/1"],
    ),
    (
      12,
      Throw { place: -43, aim: 27, speed: 36, tumble: 14, twist: 12 },
      ["I", "F"],
      ["I 5/8", "F 1/1"],
    ),
    (7, Throw { place: 3, aim: 28, speed: 10, tumble: -11 }, ["D"], ["D 2/6"]),
  )

  tab = open_sheet(number)
  set_dials(tab, throw)
  expect letters_on(number, throw) == expected
  for (width, height) in [(1280, 800), (360, 740)] {
    tab.resize(width, height)
    for (_, middle) in placed_on(number, throw) { expect_drawn_whole(tab, middle) }
  }

  throw_die(tab)
  expect totals.all(total => tags(tab).has(total))
}
