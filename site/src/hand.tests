import test_tabs { css, wait }
import ./helpers/page {
  follow_the_hints, forecast, held, open_game, open_sheet, readings, report, set_dials, tags,
  throw_die, wait_for_rest,
}
import ./throw { Throw }

with test_tabs

test "each button turns the die its own way" {
  (button, expected) = each(
    ("Tip forward", "2 on top, 6 facing you, 3 on the right"),
    ("Tip back", "5 on top, 1 facing you, 3 on the right"),
    ("Tip left", "3 on top, 2 facing you, 6 on the right"),
    ("Tip right", "4 on top, 2 facing you, 1 on the right"),
    ("Turn clockwise", "1 on top, 3 facing you, 5 on the right"),
    ("Turn counterclockwise", "1 on top, 4 facing you, 2 on the right"),
  )

  tab = open_game()
  tab.click(button)
  expect held(tab) == expected
}

test "the rolling order and the pencil follow the die, and the throw bears them out" {
  tab = open_game()
  tab.click("Turn clockwise")
  for i, face in [6, 4, 1, 3] {
    expect tab.count(css(".order li:nth-child({i + 1}) circle")) == face
  }

  expect forecast(tab)
    == "The sheet. The die will land 4 first, and print in: box A, no box, no box, no box."
  throw_die(tab)
  expect report(tab) == "Printed 4, 1, 3, 6. Box A has 4, just right."
  expect tags(tab) == ["A 4/4"]
}

test "the pencil follows all five dials, and the throw bears it out" {
  tab = open_sheet(8)
  follow_the_hints(tab)
  expect readings(tab) == ["32 right", "2° left", "26", "14 forward", "8 left"]
  expect forecast(tab)
    == "The sheet. The die will land 6 first, and print in: box B, box B, no box, no box, box C."
  throw_die(tab)
  expect report(tab)
    == "Printed 6, 2, 1, 5, 6. Box B has 6 + 2 = 8, just right. Box C has 6, just right."

  // Without its aim, this throw would miss every box.
  tab.click("Next sheet")
  set_dials(tab, Throw { place: -50, aim: 36, speed: 40, tumble: 8, twist: -2 })
  expect forecast(tab).ends_with("print in: box B, no box, box C, box C, no box.")
}

test "the rolling order warns that a hop skips a face, as this throw's does" {
  tab = open_game()
  expect tab.has_text(css(".order"), "A hop skips a face.")
  for i, face in [6, 5, 1, 2] {
    expect tab.attribute(css(".order li:nth-child({i + 1}) svg"), "aria-label") == "{face}"
  }

  tab.type("Speed", "20")
  tab.type("Tumble", "14")
  throw_die(tab)
  expect report(tab).starts_with("Printed 5, 2, 6, 5, 1, 2, 6, 5.")
}

test "the strip marks the face that prints first, unless that's a side face" {
  tab = open_game()
  (tumble, twist, marked, printed) = each(
    ("6", "0", "5", "5"),
    ("8", "0", "1", "1"),
    ("0", "0", "6", "6"),
    ("12", "8", "2", "2"),
    ("8", "20", "", "3"),
  )

  tab.type("Tumble", tumble)
  tab.type("Twist", twist)
  if marked == "" {
    expect tab.count(css(".order .first")) == 0
  } else {
    expect tab.attribute(css(".order .first svg"), "aria-label") == marked
    expect tab.texts(css(".order .first")) == ["first"]
  }

  throw_die(tab)
  expect report(tab).starts_with("Printed {printed}")
}

test "each slider sets its own dial, and reads it out" {
  tab = open_game()
  expect readings(tab) == ["middle", "straight", "16", "6 forward", "none"]
  set_dials(tab, Throw { place: -12, aim: 30, speed: 40, tumble: -3, twist: 7 })
  expect readings(tab) == ["12 left", "30° right", "40", "3 back", "7 right"]
}

test "a throw that misses says so" {
  tab = open_game()
  tab.type("Place", "40")
  throw_die(tab)
  expect report(tab) == "Printed 5, 1, 2, 6. Nothing landed in a box."

  // The pencil keeps off the fresh prints until the throw is changed.
  wait(2s)
  expect forecast(tab) == "The sheet"
  tab.click("Tip forward")
  expect forecast(tab).starts_with("The sheet. The die will land 1 first")
}

test "setting up the next throw doesn't disturb one that's rolling" {
  tab = open_game()
  tab.click("Throw")
  tab.click("Turn clockwise")
  tab.type("Place", "40")
  wait_for_rest(tab)
  expect report(tab).starts_with("Printed 5, 1, 2, 6. Box A has 5,")
}
