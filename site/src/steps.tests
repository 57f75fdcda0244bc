// What the second and third presses of Hint set up, and what the report says of it. The numbered
// cases are those of the ticket "Five places where the page misleads me or gets in my way".
import test_tabs { BrowserTab }
import ./playing {
  awards, follow_the_hints, held, hint_words, open_sheet, readings, report, sheet_canvas, tags,
  throw_die,
}

with test_tabs

const third_sheet_hint = "Add 3 to A and 4 to B. It takes 1 throw from here, which is within par."

fn says_ready(tab: BrowserTab) -> Bool { report(tab).contains("ready") }
fn says_dials_set(tab: BrowserTab) -> Bool { report(tab).contains("dials are set") }
fn offers_again(tab: BrowserTab) -> Bool { report(tab).ends_with("Hint will set it up again.") }

fn drag_on_paper(tab: BrowserTab) {
  tab.point_at(sheet_canvas(), 500.0, 300.0)
  tab.pointer_down()
  tab.point_at(sheet_canvas(), 520.0, 280.0)
  tab.pointer_up()
}

test "case 1: the die is no longer said to be ready once it's been turned" {
  tab = open_sheet(3)
  follow_the_hints(tab)
  tab.click("Tip forward")
  expect hint_words(tab) == third_sheet_hint and not says_ready(tab) and offers_again(tab)
  tab.click("Hint")
  expect held(tab).starts_with("3 on top, 1 facing you") and says_ready(tab)
  throw_die(tab)
  expect tags(tab) == ["A 3/3", "B 4/4"] and awards(tab).size == 2
}

test "case 2: the dials are no longer said to be set once one has moved" {
  tab = open_sheet(3)
  follow_the_hints(tab)
  tab.type("Speed", "30")
  expect not says_ready(tab) and not says_dials_set(tab) and offers_again(tab)
  tab.click("Hint")
  expect readings(tab)[2] == "20" and says_dials_set(tab)
  drag_on_paper(tab)
  expect readings(tab)[1] != "straight"
  expect hint_words(tab) == third_sheet_hint and not says_dials_set(tab) and offers_again(tab)
}
