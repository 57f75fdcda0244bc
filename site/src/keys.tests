import test_tabs { BrowserTab, role, wait }
import ./helpers/page {
  awards, heading, held, open_game, open_sheet, readings, report, sheet_canvas, wait_for_rest,
}

with test_tabs

test "each turning key does what the button of the same name does" {
  command = commands()[each(0..6)]
  by_key = open_game()
  by_button = open_game()
  by_key.press(command.keys)
  by_button.click(command.label)
  expect held(by_key) == held(by_button)
}

test "a sheet can be played from the keyboard, even with a slider in focus" {
  tab = open_game()
  tab.focus("Speed")
  for key in ["n", "t", "t"] { tab.press(key) }
  expect heading(tab) == ["1. First impression", "1 throw · par 1"]
  for key in ["z", "h", "h", "t"] { tab.press(key) }
  wait_for_rest(tab)
  expect report(tab).ends_with("just right.")
  tab.press("n")
  expect heading(tab)[0] == "2. Two in a row"
}

test "E and then T solve the first sheet, as README.md shows" {
  tab = open_game()
  for key in ["e", "t"] { tab.press(key) }
  wait_for_rest(tab)
  expect report(tab) == "Printed 4, 1, 3, 6. Box A has 4, just right." and awards(tab).size == 3
}

test "T and H do nothing while the die is rolling, and H gives a hint once it has stopped" {
  tab = open_sheet(3)
  tab.press("t")
  for key in ["t", "h"] { tab.press(key) }
  wait_for_rest(tab)
  expect heading(tab)[1] == "1 throw · par 1" and readings(tab)[0] == "middle"
  tab.press("h")
  expect readings(tab)[0] == "middle"
  tab.press("h")
  expect readings(tab)[0] == "25 left"
}

test "a key that's held down acts once" {
  tab = open_game()
  tab.type("Place", "40")
  tab.key_down("t")
  wait_for_rest(tab)
  tab.key_repeat("t")
  expect heading(tab)[1] == "1 throw · par 1"
}

test "the keys do nothing while the help is open" {
  tab = open_game()
  tab.click("How to play")
  expect tab.has_text(role(:dialog), "Turn clockwise")
  tab.press("t")
  tab.press("escape")
  expect tab.count(role(:dialog)) == 0 and heading(tab)[1] == "0 throws · par 1"
}

test "a turning button's tooltip names it and its key" {
  tab = open_game()
  tab.hover("Tip left")
  wait(1s)
  expect tab.has_text(role(:tooltip), "Tip left") and tab.has_text(role(:tooltip), "A")
}

test "F skips to the end of a throw" {
  tab = open_game()
  tab.press("t")
  tab.press("f")
  expect report(tab).starts_with("Printed 5, 1, 2, 6.")
}

// The sliders stand in for a press that aims, so this is about presses at any other time.
test "whatever a press on the table does after a throw, some key does too" {
  set_time_limit(5m)
  (sheet, is_at_rest) = (each(1, 4), each(false, true))
  tab = open_sheet(sheet)
  start_throw(tab, is_at_rest)
  tab.click(sheet_canvas())
  pressed = tab.screen()
  expect commands().any(command => {
    start_throw(tab, is_at_rest)
    tab.press(command.keys)
    tab.screen() == pressed
  })
}

// Throws on a clean sheet, and changes the next throw so that the pencil shows once it can.
fn start_throw(tab: BrowserTab, waits_for_rest: Bool) {
  if tab.is_enabled("Start over") { tab.click("Start over") }
  tab.press("t")
  tab.type("Speed", "20")
  if waits_for_rest { wait_for_rest(tab) }
}
