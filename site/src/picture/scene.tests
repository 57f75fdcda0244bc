// These read the canvas's pixels, to see that what's drawn is what's counted.
import test_tabs { BrowserTab, css, wait }
import vectors { vec3 }
import ../book
import ../ink
import ../physics
import ../helpers/page {
  color_at, follow_the_hints, open_game, open_sheet, set_up_opening, solve_first_sheet, throw_die,
}
import ../pose { Vector }
import ../throw { Throw }
import ../words

// Counts the marks at the nine places where a level face that's square to the sheet can have a
// pip. It looks a little off each middle, clear of the pencil's cross and the glint on wet ink.
fn pips_at(tab: BrowserTab, middle: Vector) -> Int {
  var pips = 0
  for x in [-0.245, 0.0, 0.245] {
    for y in [-0.245, 0.0, 0.245] {
      if color_at(tab, middle + vec3(x + 0.04, y + 0.04, 0.0)).r < 212 { pips += 1 }
    }
  }

  pips
}

// These are where the usual set-up prints, when it's moved this far to the right.
fn trail_at(tab: BrowserTab, x: F64) -> List<Int> {
  [2.23, 3.23, 4.22, 5.22].map(y => pips_at(tab, vec3(x, y, 0.0)))
}

test "the pencil shows the first face only, and the ink shows them all" with test_tabs {
  tab = open_sheet(3)
  tab.type("Place", "20")
  tab.click("Turn clockwise")
  expect trail_at(tab, 2.0) == [4, 0, 0, 0]
  throw_die(tab)
  wait(2s)
  expect trail_at(tab, 2.0) == [4, 1, 3, 6]
  tab.click("Take back")
  tab.type("Place", "45")
  expect trail_at(tab, 2.0) == [0, 0, 0, 0]
}

// Only a mark's letter is drawn in orange.
fn has_letter(tab: BrowserTab, center: Vector) -> Bool {
  List
    .filled_by(25, i => color_at(tab, center + vec3(0.04 * F64(i), 0.0, 0.0)))
    .any(color => color.r > color.b + 90)
}

test "the pencil marks that count show a letter, and the others don't" with test_tabs {
  tab = open_sheet(4)
  set_up_opening(tab, :like_hint)
  centers = ink.prints_of(Throw { place: -21, tumble: 8 }).map(print => on_paper(print.center))
  expect centers.map(center => has_letter(tab, center - vec3(0.96, 0.0, 0.0)))
    == [false, false, true, true]
}

test "the first pencil mark shows its letter, and all its pips" with test_tabs {
  tab = open_game()
  tab.type("Place", "-10")
  for _ in 0..3 { tab.click("Tip forward") }
  expect has_letter(tab, vec3(-1.0, 2.23, 0.0)) and trail_at(tab, -1.0) == [6, 0, 0, 0]
}

test "no print is drawn before the die has made it" with test_tabs {
  tab = open_sheet(3)
  tab.click("Throw")
  wait(400ms)
  expect pips_at(tab, vec3(0.0, 5.22, 0.0)) == 0
  wait(4s)
  expect pips_at(tab, vec3(0.0, 5.22, 0.0)) == 6
}

test "the die comes to rest showing the face opposite its last print" with test_tabs {
  tab = open_sheet(4)
  tab.set_frame_rate(10)
  set_up_opening(tab, :like_hint)
  tab.click("Throw")

  // Turning the next throw's die mustn't renumber the one that's rolling.
  tab.click("Turn clockwise")
  page.wait_for_rest(tab)
  last = ink.prints_of(Throw { place: -21, tumble: 8 })[3]
  expect last.face == 5
  expect pips_at(tab, on_paper(last.center) + vec3(0.0, 0.0, 1.0)) == 2
}

test "a die that's thrown with a twist comes to rest over its last print" with test_tabs {
  tab = open_sheet(8)
  tab.set_frame_rate(10)
  follow_the_hints(tab)

  // The last print is a 6, so this is in the one pip on top.
  pip = vec3(-1.25, 9.43, 1.0)
  expect color_at(tab, pip).r > 212
  throw_die(tab)
  expect color_at(tab, pip).r < 70
}

test "a box keeps its color until the face lands in it" with test_tabs {
  tab = open_game()
  tab.set_frame_rate(60)

  // The die's shadow falls to its right, so this looks on the left.
  inside = vec3(-1.42, 1.58, 0.0)
  before = color_at(tab, inside)
  tab.click("Throw")
  wait(100ms)
  expect color_at(tab, inside) == before
}

test "a box is drawn where it counts, green when it's exact and red when it's over" with test_tabs {
  tab = open_game()
  (inside, outside) = (vec3(1.42, 1.58, 0.0), vec3(1.58, 1.58, 0.0))
  bare_paper = color_at(tab, outside)
  expect color_at(tab, inside) != bare_paper
  throw_die(tab)
  expect color_at(tab, inside).r > color_at(tab, inside).g + 30
  tab.click("Take back")
  solve_first_sheet(tab)
  expect color_at(tab, inside).g > color_at(tab, inside).r + 10
  expect color_at(tab, outside) == bare_paper
}

// The letters of the boxes that are yellow near their bottom right corners.
fn highlighted(tab: BrowserTab, number: Int) -> Text {
  var letters = ""
  for index, box in book.puzzles[number - 1].sheet.boxes {
    color = color_at(tab, on_paper(ink.Spot { x: box.right - 24, y: box.near + 24 }))
    if color.r > color.b + 60 { letters.add(words.letter(index)) }
  }

  letters
}

test "just the boxes that a hint names are highlighted, for as long as its words show"
    with test_tabs {
  set_time_limit(2m)
  tab = open_sheet(12)
  expect highlighted(tab, 12) == ""
  for _ in 0..3 {
    tab.click("Hint")
    expect highlighted(tab, 12) == "ADG"
  }

  tab.type("Place", "50")
  expect highlighted(tab, 12) == "ADG"
  tab.click(each("Throw", "Start over"))
  expect highlighted(tab, 12) == ""
}

test "a highlight lies under the prints and the pencil marks" with test_tabs {
  tab = open_sheet(4)
  set_up_opening(tab, :like_hint)
  throw_die(tab)
  tab.type("Place", "-30")
  tab.type("Speed", "38")
  wait(2s)
  inked = on_paper(ink.prints_of(Throw { place: -21, tumble: 8 })[3].center) + vec3(0.04, 0.04, 0.0)
  penciled = on_paper(ink.prints_of(Throw { place: -30, speed: 38, tumble: 8 })[0].center)
  expect book.puzzles[3].sheet.box_at(ink.spot_under(penciled)) == 0
  pips = pips_at(tab, penciled)
  tab.click("Hint")
  expect highlighted(tab, 4) == "A" and pips_at(tab, penciled) == pips
  expect color_at(tab, inked).r < 70 and color_at(tab, inked).b > 150
}

test "an earlier trail stays on the paper while the next throw rolls" with test_tabs {
  tab = open_sheet(3)
  throw_die(tab)
  tab.type("Place", "40")
  tab.click("Throw")
  wait(200ms)
  expect trail_at(tab, 0.0) == [5, 1, 2, 6]
}

test "a print that counts is darker than one that doesn't" with test_tabs {
  tab = open_game()
  throw_die(tab)
  expect color_at(tab, vec3(0.0, 2.23, 0.0)).r < 70 and color_at(tab, vec3(0.0, 3.23, 0.0)).r > 120
}

test "each box has a letter in its corner, and a string to its own tag" with test_tabs {
  tab = open_sheet(9)
  for tag in tags.place(book.puzzles[8].sheet) {
    string = List.filled_by(
      5,
      i => on_paper(tag.pin).mix(over_table.point_at(tag.knot, 0.0), 0.02 * F64(i)),
    )
    expect string.any(point => color_at(tab, point).b < 180)

    corner = on_paper(ink.Spot { x: tag.box.left + 12, y: tag.box.far - 38 })
    across = List.filled_by(18, i => corner + vec3(0.02 * F64(i), 0.0, 0.0))
    expect across.any(point => color_at(tab, point).b < 180)
  }
}

test "the close-up shows the face that's on top" with test_tabs {
  tab = open_game()
  scale = tab.bounding_box(css(".turner canvas")).width / F64(camera.close_up_size)
  pixel = camera.close_up.project(vec3(0.0, 0.0, 0.49)) * scale

  // Tipping it forward brings up 2, 6, 5 and 1, and only the odd faces have a middle pip.
  for has_middle_pip in [false, false, true, true] {
    tab.click("Tip forward")
    wait(1s)
    expect (tab.color_at(css(".turner canvas"), pixel.x, pixel.y).r < 212) == has_middle_pip
  }
}

test "each pip of a print lies under a pip of the die that made it" (throw: Throw) {
  path = physics.path(throw)
  for print in ink.prints_of(throw) {
    pose = path[print.frame]
    on_die = cube.plane_of(pose, throw.grip, ink.side_down(pose)).pips(print.face)
    for i, pip in marks.plane_of(print).pips(print.face) {
      expect (pip.middle - on_die[i].middle).length() < 0.06
    }
  }
}
