import test_tabs { BrowserTab }
import ../book
import ../ink
import ../playing { on_screen, open_sheet, sheet_canvas, tags, throw_die }
import ../throw { Dial, Throw }

fn placed_on(number: Int, throw: Throw) -> List<(Text, Vector)> {
  letters(ink.prints_of(throw), book.puzzles[number - 1].sheet)
}

fn letters_on(number: Int, throw: Throw) -> List<Text> {
  placed_on(number, throw).map(((letter, _)) => letter)
}

expect letters_on(4, Throw { place: -21, tumble: 8 }) == ["A", "A"]

test "a mark on a line has the letter of the box to its right" {
  expect letters_on(12, Throw { place: -10 }) == ["H", "H", "E"]
  expect letters_on(12, Throw { place: -11 }) == ["G", "G", "D"]
}

test "each letter lies in the box that it names" (throw: Throw) {
  for puzzle in book.puzzles {
    for (letter, middle) in letters(ink.prints_of(throw), puzzle.sheet) {
      expect puzzle.sheet.box_at(ink.spot_under(middle)).map(words.letter) == letter
    }
  }
}

// A letter is orange, on a white disc with a gray rim. Anything on top would add another color.
fn expect_drawn_whole(tab: BrowserTab, middle: Vector) {
  disc = shapes.Plane.flat(middle)
  colors = (disc.disc(0.1) + disc.disc(0.22)).map(point => {
    pixel = on_screen(tab, point)
    tab.color_at(sheet_canvas(), pixel.x, pixel.y)
  })

  expect colors.any(color => color.r > color.b + 90)
  for color in colors {
    is_white_or_orange = color.r >= 179 and color.r - color.g >= color.g - color.b
    expect is_white_or_orange and (color.r > color.g or color.b >= 250)
  }
}

// The first two are case 7 of the ticket "Five places where the page misleads me or gets in my
// way".
test "no letter is hidden by another, or by the die in the hand" with test_tabs {
  set_time_limit(2m)
  (number, throw, expected, totals) = each<(Int, Throw, List<Text>, List<Text>)>(
    (
      7,
      Throw { place: -38, aim: 25, speed: 38, tumble: -7, twist: -2 },
      ["A", "B"],
      ["A 3/0", "B 1/1"],
    ),
    (
      12,
      Throw { place: -43, aim: 27, speed: 36, tumble: 14, twist: 12 },
      ["I", "F"],
      ["I 5/8", "F 1/1"],
    ),
    (7, Throw { place: 3, aim: 28, speed: 10, tumble: -11 }, ["D"], ["D 2/6"]),
  )

  tab = open_sheet(number)
  for dial in Dial.all { tab.type(dial.label, "{throw.setting(dial)}") }
  expect letters_on(number, throw) == expected
  for (width, height) in [(1280, 800), (360, 740)] {
    tab.resize(width, height)
    for (_, middle) in placed_on(number, throw) { expect_drawn_whole(tab, middle) }
  }

  throw_die(tab)
  expect totals.all(total => tags(tab).has(total))
}
