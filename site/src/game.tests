import test_tabs { css, wait }
import ./helpers/page {
  awards, heading, held, open_game, open_sheet, report, set_up, set_up_of, set_up_opening,
  solve_first_sheet, tags, throw_die, wait_for_rest,
}

with test_tabs

test "solving a sheet first time earns three stars, and leads to the next" {
  tab = open_game()
  expect heading(tab) == ["1. First impression", "0 throws · par 1"]
  expect tab.is_disabled("Go back a sheet")
  solve_first_sheet(tab)
  expect tab.is_visible("Solved in 1 throw") and tab.count(css(".stamp")) == 1
  expect awards(tab) == ["Every total exact", "Within the par of 1", "No hint, nothing taken back"]
  tab.click("Next sheet")
  expect heading(tab) == ["2. Two in a row", "0 throws · par 1"] and tags(tab) == ["A 0/9"]
  expect held(tab) == "1 on top, 2 facing you, 3 on the right"
}

test "the result isn't given away while the die is rolling" {
  tab = open_game()
  tab.click("Turn clockwise")
  tab.click("Throw")
  wait(1s)
  expect awards(tab).is_empty() and tab.count(css(".stamp")) == 0
}

test "a wasted throw loses the star for par" {
  tab = open_game()
  tab.type("Place", "40")
  throw_die(tab)
  tab.type("Place", "0")
  solve_first_sheet(tab)
  expect tab.is_visible("Solved in 2 throws")
  expect awards(tab) == ["Every total exact", "No hint, nothing taken back"]
}

test "taking back loses a star, even after a reload, and starting over doesn't" {
  tab = open_game()
  throw_die(tab)
  (button, expected) = each(("Take back", 2), ("Start over", 3))
  tab.click(button)
  tab.reload()
  solve_first_sheet(tab)
  expect awards(tab).size == expected
}

test "a second throw adds to the first, which a reload has kept" {
  tab = open_sheet(4)
  set_up_opening(tab, :like_hint)
  throw_die(tab)
  expect report(tab).ends_with("Box A has 6 + 5 = 11, and needs 6 more.")
  tab.reload()
  expect heading(tab) == ["4. Top it up", "1 throw · par 2"] and tags(tab) == ["A 11/17"]
  set_up_opening(tab, :like_hint)
  tab.click("Tip back")
  throw_die(tab)
  expect report(tab)
    .ends_with("Box A has 6 + 5 + 2 + 6 = 19, which is 2 too many. Take it back, and try again.")
  tab.click("Take back")
  expect tags(tab) == ["A 11/17"] and report(tab) == "Taken back. It had printed 5, 1, 2, 6."
  tab.click("Tip forward")
  tab.click("Tip forward")
  throw_die(tab)
  expect report(tab).ends_with("Box A has 6 + 5 + 5 + 1 = 17, just right.")
}

test "taking back restores the set-up of each throw that it lifts" {
  tab = open_sheet(4)
  set_up_opening(tab, :like_hint)
  throw_die(tab)
  tab.click("Turn clockwise")
  tab.type("Speed", "20")
  tab.type("Tumble", "12")
  tab.click("Throw")
  match each("rolls", "rests", "is reloaded") {
    "rests" => wait_for_rest(tab)
    "is reloaded" => tab.reload()
    else => {}
  }

  expect report(tab) == "Rolling…" or tags(tab) == ["A 21/17"]
  tab.type("Speed", "30")
  tab.click("Take back")
  expect tags(tab) == ["A 11/17"]
  expect set_up(tab)
    == "1 on top, 3 facing you, 5 on the right: 21 left, straight, 20, 12 forward, none"
  tab.click("Take back")
  expect tags(tab) == ["A 0/17"] and set_up(tab) == set_up_of(:like_hint)
}

test "a print in a hatched box spoils the sheet" {
  tab = open_sheet(6)
  expect tags(tab) == ["A keep clean", "B 0/10"]
  throw_die(tab)
  expect tags(tab) == ["A 8/0", "B 0/10"]
  expect report(tab).contains("Box A has 5 + 1 + 2 = 8, but had to stay clean.")
}

test "changing sheets in the middle of a throw leaves its prints on the old one alone" {
  tab = open_sheet(5)
  tab.click("Throw")
  tab.click("Go on a sheet")
  wait(5s)
  expect tags(tab) == ["A keep clean", "B 0/10"] and tab.is_enabled("Throw")
  tab.click("Go back a sheet")
  expect tags(tab) == ["A 9/14", "B 0/5"] and heading(tab)[1] == "1 throw · par 1"
}
