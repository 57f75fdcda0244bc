import test_tabs { wait }
import ./helpers/page {
  awards, follow_the_hints, heading, held, open_sheet, readings, report, says_first_throw, set_up,
  set_up_of, set_up_opening, solve_first_sheet, tags, throw_die, usual_set_up, wait_for_rest,
}

with test_tabs

test "a hint says what to add, then sets the dials, then turns the die, and costs a star" {
  tab = open_sheet(3)
  tab.click("Hint")
  expect report(tab) == "Add 3 to A and 4 to B. It takes 1 throw from here, which is within par."
  expect set_up(tab) == usual_set_up
  tab.click("Hint")
  expect readings(tab) == ["25 left", "straight", "20", "8 forward", "none"]
  expect held(tab) == "1 on top, 2 facing you, 3 on the right"
  tab.click("Hint")
  expect held(tab) == "3 on top, 1 facing you, 2 on the right"
  throw_die(tab)
  expect tags(tab) == ["A 3/3", "B 4/4"] and tab.is_disabled("Hint")
  expect awards(tab) == ["Every total exact", "Within the par of 1"]
}

test "a reload after a hint doesn't give its star back" {
  tab = open_sheet(1)
  tab.click("Hint")
  tab.reload()
  solve_first_sheet(tab)
  expect awards(tab) == ["Every total exact", "Within the par of 1"]
  tab.click("Sheets")
  expect tab.is_visible("2 of 36 stars")
}

test "starting over puts away what a hint set up" {
  tab = open_sheet(3)
  follow_the_hints(tab)
  tab.click("Start over")
  expect readings(tab) == ["middle", "straight", "16", "6 forward", "none"]
}

test "undoing Start over brings back the throws and the set-up, and loses the third star again" {
  tab = open_sheet(4)
  set_up_opening(tab, :like_hint)
  throw_die(tab)
  follow_the_hints(tab)
  tab.click("Start over")
  expect tags(tab) == ["A 0/17"] and set_up(tab) == set_up_of(:like_hint)
  expect report(tab) == says_first_throw

  // Setting up a throw doesn't end the offer.
  tab.type("Speed", "30")
  if each(false, true) { tab.click("Undo") } else { tab.press("u") }
  if each(false, true) { tab.reload() }
  expect tags(tab) == ["A 11/17"] and held(tab).starts_with("3 on top, 5 facing you")
  throw_die(tab)
  expect tags(tab) == ["A 17/17"] and awards(tab) == ["Every total exact", "Within the par of 2"]
}

test "a reload after Start over has the usual set-up, and no offer to undo" {
  tab = open_sheet(1)
  follow_the_hints(tab)
  tab.click("Start over")
  expect tab.is_visible("Undo")
  tab.reload()
  tab.press("u")
  expect set_up(tab) == usual_set_up and not tab.is_visible("Undo")
}

test "a double click on Start over doesn't undo it, and one on Undo doesn't start over" {
  tab = open_sheet(1)
  throw_die(tab)
  tab.double_click("Start over")
  expect tags(tab) == ["A 0/4"]
  wait(1s)
  tab.double_click("Undo")
  expect tags(tab) == ["A 5/4"]
}

test "what a hint said goes when the sheet does" {
  tab = open_sheet(1)
  tab.double_click("Hint")
  expect report(tab).ends_with("within par. The die is turned, and ready to throw.")
  tab.click("Go on a sheet")
  expect report(tab).starts_with("Prints in one box add up.")
}

test "every sheet in the book can be played through on the page" {
  set_time_limit(5m)
  tab = open_sheet(1)
  for _ in 0..12 {
    while tab.is_visible("Throw") {
      follow_the_hints(tab)
      throw_die(tab)
    }

    tab.click("Next sheet")
  }

  tab.click("Sheets")
  expect tab.is_visible("24 of 36 stars")
}

test "a double click on Next sheet doesn't throw, and one on Throw throws once" {
  tab = open_sheet(1)
  solve_first_sheet(tab)
  tab.double_click("Next sheet")
  expect heading(tab) == ["2. Two in a row", "0 throws · par 1"]
  tab.double_click("Throw")
  expect heading(tab) == ["2. Two in a row", "1 throw · par 1"]
}

test "Enter on Throw does nothing while the die rolls, and throws again once it rests" {
  tab = open_sheet(4)
  set_up_opening(tab, :like_hint)
  tab.press_in("Throw", "enter")
  wait(400ms)
  tab.press("enter")
  wait_for_rest(tab)
  expect heading(tab)[1] == "1 throw · par 2"
  tab.press("enter")
  wait_for_rest(tab)
  expect heading(tab)[1] == "2 throws · par 2" and tags(tab) == ["A 22/17"]
}

test "a button that keeps the focus while it's disabled does nothing" {
  tab = open_sheet(1)
  tab.type("Speed", "20")
  before = tab.screen()
  tab.press_in(each("Take back", "Start over", "Go back a sheet"), "enter")
  expect tab.screen() == before
}
