import test_tabs { wait }
import ./helpers/page {
  follow_the_hints, heading, open_sheet, set_up_opening, solve_first_sheet, tags, throw_die,
  wait_for_rest,
}

with test_tabs

test "a double click on Start over doesn't undo it, and one on Undo doesn't start over" {
  tab = open_sheet(1)
  throw_die(tab)
  tab.double_click("Start over")
  expect tags(tab) == ["A 0/4"]
  wait(1s)
  tab.double_click("Undo")
  expect tags(tab) == ["A 5/4"]
}

test "every sheet in the book can be played through on the page" {
  set_time_limit(5m)
  tab = open_sheet(1)
  for _ in 0..12 {
    while tab.is_visible("Throw") {
      follow_the_hints(tab)
      throw_die(tab)
    }

    tab.click("Next sheet")
  }

  tab.click("Sheets")
  expect tab.is_visible("24 of 36 stars")
}

test "a double click on Next sheet doesn't throw, and one on Throw throws once" {
  tab = open_sheet(1)
  solve_first_sheet(tab)
  tab.double_click("Next sheet")
  expect heading(tab) == ["2. Two in a row", "0 throws · par 1"]
  tab.double_click("Throw")
  expect heading(tab) == ["2. Two in a row", "1 throw · par 1"]
}

test "Enter on Throw does nothing while the die rolls, and throws again once it rests" {
  tab = open_sheet(4)
  set_up_opening(tab, :like_hint)
  tab.press_in("Throw", "enter")
  wait(400ms)
  tab.press("enter")
  wait_for_rest(tab)
  expect heading(tab)[1] == "1 throw · par 2"
  tab.press("enter")
  wait_for_rest(tab)
  expect heading(tab)[1] == "2 throws · par 2" and tags(tab) == ["A 22/17"]
}

test "a button that keeps the focus while it's disabled does nothing" {
  tab = open_sheet(1)
  tab.type("Speed", "20")
  before = tab.screen()
  tab.press_in(each("Take back", "Start over", "Go back a sheet"), "enter")
  expect tab.screen() == before
}
