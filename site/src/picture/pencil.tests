// These read the letters back from the canvas's pixels. letters.tests checks where they're placed.
import test_tabs { BrowserTab }
import ../helpers/page { color_at, open_sheet, set_dials, tags, throw_die }
import ../ink
import ../throw { Throw }
import ./letters { letters_on, placed_on }

// A letter is orange, on a white disc with a gray rim. Anything on top would add another color.
fn expect_drawn_whole(tab: BrowserTab, middle: Vector) {
  disc = shapes.Plane.flat(middle)
  colors = (disc.disc(0.1) + disc.disc(0.22)).map(point => color_at(tab, point))
  expect colors.any(color => color.r > color.b + 90)
  for color in colors {
    is_white_or_orange = color.r >= 179 and color.r - color.g >= color.g - color.b
    expect is_white_or_orange and (color.r > color.g or color.b >= 250)
  }
}

test "a line joins a letter to its mark's cross" with test_tabs {
  tab = open_sheet(1)
  tab.click("Turn clockwise")
  (_, middle) = placed_on(1, Throw {})[0]
  mark = on_paper(ink.prints_of(Throw {})[0].center)
  expect [0.2, 0.4, 0.55].all(part => color_at(tab, mark.mix(middle, part)).r < 90)
}

// In the first two throws a pair of marks lie close together, and in the last one lies by the die.
test "no letter is hidden by another, or by the die in the hand" with test_tabs {
  set_time_limit(2m)
  (number, throw, expected, totals) = each<(Int, Throw, List<Text>, List<Text>)>(
    (
      7,
      Throw { place: -38, aim: 25, speed: 38, tumble: -7, twist: -2 },
      ["A", "B"],
      ["A 3/0", "B 1/1"],
    ),
    (
      12,
      Throw { place: -43, aim: 27, speed: 36, tumble: 14, twist: 12 },
      ["I", "F"],
      ["I 5/8", "F 1/1"],
    ),
    (7, Throw { place: 3, aim: 28, speed: 10, tumble: -11 }, ["D"], ["D 2/6"]),
  )

  tab = open_sheet(number)
  set_dials(tab, throw)
  expect letters_on(number, throw) == expected
  for (width, height) in [(1280, 800), (360, 740)] {
    tab.resize(width, height)
    for (_, middle) in placed_on(number, throw) { expect_drawn_whole(tab, middle) }
  }

  throw_die(tab)
  expect totals.all(total => tags(tab).has(total))
}
