// What the report says, and that there's room for it.
import test_tabs { BrowserTab, css }
import ./helpers/page {
  ask_for_hint, follow_the_hints, open_sheet, readings, report, says_first_throw, says_usual,
  set_up_opening, tags, throw_die,
}

with test_tabs

test "the report names each box that the last throw reached, and no other" {
  tab = open_sheet(9)
  follow_the_hints(tab)
  throw_die(tab)
  expect report(tab) == "Printed 5, 1, 2, 6. Box A has 5 + 1 = 6, just right."
  follow_the_hints(tab)
  throw_die(tab)
  expect report(tab)
    == "Printed 4, 6, 3, 1, 4. Box B has 4, just right. Box C has 3 + 1 = 4, and needs 3 more."
  expect tags(tab) == ["A 6/6", "B 4/4", "C 4/7"]
}

test "the report on a throw outlasts Undo, and the one on taking it back lasts until a reload" {
  tab = open_sheet(4)
  set_up_opening(tab, :unlike_hint)
  throw_die(tab)
  for button in ["Start over", "Undo"] { tab.click(button) }
  expect report(tab) == "Printed 1, 2, 6, 5. Box A has 6 + 5 = 11, and needs 6 more."
  tab.click("Take back")
  expect report(tab) == "Taken back. It had printed 1, 2, 6, 5."
  tab.type("Speed", "30")
  expect report(tab) == "Taken back. It had printed 1, 2, 6, 5."
  tab.reload()
  expect report(tab).starts_with("One throw won’t be enough")
  expect readings(tab) == ["25 left", "straight", "30", "8 forward", "none"]
}

// The words are the part of the report that has to be in sight, once these presses are over.
fn expect_to_fit_a_phone(tab: BrowserTab, words: Str, press_buttons: fn()) {
  tab.resize(360, 740)
  button = tab.bounding_box("Hint")
  press_buttons()
  (said, room) = (tab.bounding_box(css(words)), tab.bounding_box(css(".report")))
  expect said.y >= room.y and said.y + said.height <= room.y + room.height
  expect said.x >= 0.0 and said.x + said.width <= 360.0 and tab.bounding_box("Hint") == button
}

test "at 360 by 740 a long hint can be read whole, and moves no control" {
  tab = open_sheet(12)
  tab.type("Place", "-20")
  throw_die(tab)
  expect_to_fit_a_phone(tab, ".report b", () => for _ in 0..2 { ask_for_hint(tab) })
  expect report(tab).starts_with("Add 6 to B, 5 to E, 1 to F and 8 to I.")
}

test "at 360 by 740 the report on starting over can be read whole, and moves no control" {
  tab = open_sheet(4)
  is_hinted = each(false, true)
  if is_hinted { follow_the_hints(tab) }
  throw_die(tab)
  expect_to_fit_a_phone(tab, ".report span", () => tab.click("Start over"))
  expect report(tab) == if is_hinted { says_usual } else { says_first_throw }
}
