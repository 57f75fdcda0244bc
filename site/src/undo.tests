// What Undo gives back after Start over, and when its offer ends.
import test_tabs
import ./helpers/page {
  awards, follow_the_hints, held, open_sheet, readings, report, says_first_throw, set_up, set_up_of,
  set_up_opening, tags, throw_die, usual_set_up,
}

with test_tabs

test "undoing Start over brings back the throws and the set-up, and loses the third star again" {
  tab = open_sheet(4)
  set_up_opening(tab, :like_hint)
  throw_die(tab)
  follow_the_hints(tab)
  tab.click("Start over")
  expect tags(tab) == ["A 0/17"] and set_up(tab) == set_up_of(:like_hint)
  expect report(tab) == says_first_throw

  // Setting up a throw doesn't end the offer.
  tab.type("Speed", "30")
  if each(false, true) { tab.click("Undo") } else { tab.press("u") }
  if each(false, true) { tab.reload() }
  expect tags(tab) == ["A 11/17"] and held(tab).starts_with("3 on top, 5 facing you")
  throw_die(tab)
  expect tags(tab) == ["A 17/17"] and awards(tab) == ["Every total exact", "Within the par of 2"]
}

test "Undo gives back the set-up that the first throw replaced" {
  tab = open_sheet(4)
  set_up_opening(tab, :unlike_hint)
  throw_die(tab)
  expect tags(tab) == ["A 11/17"]
  tab.type("Speed", "30")
  tab.click("Start over")
  expect readings(tab)[2] == "16"
  tab.click("Undo")
  expect tags(tab) == ["A 11/17"] and readings(tab)[2] == "30"
}

test "a reload after Start over has the usual set-up, and no offer to undo" {
  tab = open_sheet(1)
  follow_the_hints(tab)
  tab.click("Start over")
  expect tab.is_visible("Undo")
  tab.reload()
  tab.press("u")
  expect set_up(tab) == usual_set_up and not tab.is_visible("Undo")
}

test "Undo doesn't bring back a hint, so the next press gives only its words" {
  tab = open_sheet(3)
  for button in ["Hint", "Start over", "Undo"] { tab.click(button) }
  expect report(tab).starts_with("Opposite faces add up to seven")
  tab.click("Hint")
  expect report(tab) == "Add 3 to A and 4 to B. It takes 1 throw from here, which is within par."
  expect set_up(tab) == usual_set_up
}
