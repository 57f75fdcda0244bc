import test_tabs { BrowserTab, css }
import ./helpers/page {
  awards, follow_the_hints, held, hint_words, hold, open_game, open_sheet, readings, report,
  set_dials, set_up, set_up_of, set_up_opening, tags, throw_die, usual_set_up,
}
import ./throw { Throw }

with test_tabs

test "a hint's words stay through its three steps, and go with the throw" {
  tab = open_sheet(12)
  said = "Add 2 to A, 9 to D and 3 to G. It takes 5 throws from here, which is within par."
  tab.click("Hint")
  expect report(tab) == said and set_up(tab) == usual_set_up
  tab.click("Hint")
  expect readings(tab) == ["14 left", "8° left", "30", "6 forward", "none"]
  expect held(tab).starts_with("1 on top, 2 facing you")
  expect report(tab) == "{said} The dials are set. Work out how to hold the die, or ask again."
  tab.click("Hint")
  expect held(tab).starts_with("3 on top, 5 facing you")
  expect report(tab) == "{said} The die is turned, and ready to throw."
  throw_die(tab)
  expect hint_words(tab) == "" and report(tab).starts_with("Printed")
  tab.click("Hint")
  expect report(tab).ends_with("It takes 4 throws from here, which is within par.")
}

test "a hint can be followed by hand, and skips its second step if the dials are right" {
  tab = open_sheet(4)
  tab.click("Hint")
  set_up_opening(tab, :unlike_hint)
  for turn in ["Tip left", "Tip right"] { tab.click(turn) }
  expect report(tab) == "Add 11 to A. It takes 2 throws from here, which is within par."
  throw_die(tab)
  expect tags(tab) == ["A 11/17"]
  tab.click("Hint")
  expect report(tab) == "Add 6 to A. It takes 1 throw from here, which is within par."
  tab.type("Place", "-21")
  tab.click("Hint")
  expect held(tab).starts_with("3 on top, 5 facing you")
}

test "a press after the third puts back the dials, and the next the die" {
  tab = open_sheet(3)
  follow_the_hints(tab)
  hinted = set_up(tab)
  tab.type("Speed", "3")
  tab.click("Tip left")
  turned = held(tab)
  tab.click("Hint")
  expect readings(tab)[2] == "20" and held(tab) == turned
  tab.click("Hint")
  expect set_up(tab) == hinted
}

test "Hint is off on a spoiled sheet, and begins again at its first step after a reload" {
  tab = open_sheet(4)
  set_up_opening(tab, :like_hint)
  for _ in 0..2 { throw_die(tab) }
  tab.press("h")
  expect tags(tab) == ["A 22/17"] and tab.is_disabled("Hint") and hint_words(tab) == ""
  tab.click("Take back")
  for _ in 0..2 {
    tab.click("Hint")
    expect report(tab) == "Add 6 to A. It takes 1 throw from here, which is within par."
    expect set_up(tab) == set_up_of(:like_hint)
    tab.reload()
    expect hint_words(tab) == ""
  }
}

test "starting over in another tab puts a hint's words away, and wins back the star" {
  (first, second) = (open_sheet(3), open_game())
  first.click("Hint")
  expect hint_words(first) != "" and hint_words(second) == ""
  second.click("Start over")
  expect hint_words(first) == ""
  hold(first, 3, 1)
  set_dials(first, Throw { place: -25, speed: 20, tumble: 8 })
  throw_die(first)
  expect awards(first).size == 3
}
