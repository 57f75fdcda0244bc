import test_tabs { BrowserTab, css, open_blank_tab, open_tab, wait }
import ./helpers/page {
  open_game, open_sheet, report, sheet_canvas, solve_first_sheet, store_game, tags, throw_die,
  wait_for_rest,
}

with test_tabs

test "a box's total goes up when the face lands, and not before" {
  tab = open_game()
  tab.set_frame_rate(60)
  expect tags(tab) == ["A 0/4"]
  tab.click("Throw")
  wait(200ms)
  expect tags(tab) == ["A 0/4"] and report(tab) == "Rolling…" and tab.is_disabled("Throw")
  wait(400ms)
  expect tags(tab) == ["A 5/4"] and report(tab) == "Rolling…"
}

test "nothing shows that a box will go over until the face lands" {
  tab = open_game()
  tab.set_frame_rate(60)
  tab.click("Throw")
  wait(200ms)
  expect tab.count(css(".tag.over")) == 0 and tab.texts(css("button.primary")) == ["Throw"]
  wait(4s)
  expect tab.count(css(".tag.over")) == 1 and tab.texts(css("button.primary")) == ["Take back"]
}

test "a spoiled box stops play until the throw is taken back" {
  tab = open_game()
  expect tab.is_disabled("Take back") and tab.is_disabled("Start over")
  throw_die(tab)
  expect report(tab)
    == "Printed 5, 1, 2, 6. Box A has 5, which is 1 too many. Take it back, and try again."
  expect tab.is_disabled("Throw")
  tab.click(each("Take back", "Start over"))
  expect tags(tab) == ["A 0/4"] and tab.is_enabled("Throw")
}

test "a throw that's taken back as it rolls leaves nothing behind" {
  tab = open_game()
  tab.click("Throw")
  wait(200ms)
  tab.click(each("Take back", "Start over"))
  wait(5s)
  expect tags(tab) == ["A 0/4"] and tab.is_enabled("Throw")
}

test "the frame rate and a hidden tab don't change a throw" {
  tab = open_game()
  tab.set_frame_rate(each(4, 47))
  tab.click("Throw")
  wait(500ms)
  tab.hide()
  wait(1m)
  tab.show()
  wait(4s)
  expect report(tab).starts_with("Printed 5, 1, 2, 6. Box A has 5,")
}

test "a sheet can be played with the sound on, and once it's off it stays off" {
  tab = open_tab("/")
  tab.set_frame_rate(5)
  expect tab.attribute("Sound", "aria-pressed") == "true"
  solve_first_sheet(tab)
  expect tags(tab) == ["A 4/4"] and tab.browser_messages().is_empty()
  tab.click("Sound")
  tab.reload()
  expect tab.attribute("Sound", "aria-pressed") == "false"
  tab.click("Sound")
  expect tab.attribute("Sound", "aria-pressed") == "true"
}

test "the page fits a phone, with the table and the Throw button both in view" {
  tab = open_game()
  tab.resize(each(320, 390), 700)
  expect not tab.overflows_horizontally(css("html"))
  (sheet, button) = (tab.bounding_box(sheet_canvas()), tab.bounding_box("Throw"))
  expect sheet.y + sheet.height < button.y and button.y + button.height <= 700.0
}

test "at 360 by 740 the paper, the turning buttons, the dials and Throw are all in sight" {
  set_time_limit(2m)
  tab = open_blank_tab()
  if each(false, true) { tab.add_touch_screen() }
  tab.resize(360, 740)
  tab.visit("/")
  if each(false, true) {
    // This throw reaches five boxes, which makes for a long report.
    store_game(tab, 12, `{"throws": [{"place": -50, "aim": 34, "speed": 22, "tumble": 14}]}`)
    tab.reload()
    expect report(tab).split_text("Box").list().size > 5
  }

  // The paper isn't shrunk to make room for the controls.
  expect tab.bounding_box(sheet_canvas()).width >= 352.0
  expect not tab.overflows_horizontally(css("html"))
  var bottom = 0.0
  for (part, count) in [(".table", 1), (".pad button", 6), (".dials input", 5), (".actions", 1)] {
    boxes = tab.bounding_boxes(css(part))
    expect boxes.size == count and boxes.all(box => box.y >= bottom and box.height >= 24.0)
    bottom = boxes.map(box => box.y + box.height).max() else 0.0
  }

  expect bottom <= 740.0
}

test "on a phone, Next sheet is where Throw is, so a double tap on it can't land on a dial" {
  tab = open_game()
  tab.resize(360, 740)
  throw_at = tab.bounding_box("Throw").y
  solve_first_sheet(tab)
  expect (tab.bounding_box("Next sheet").y - throw_at).abs() < 4.0
}

test "no run of presses breaks the page" {
  set_time_limit(5m)
  open_game().run_random_steps(150)
}

// Start over and Undo take each other's place. The main button takes that of anything else that
// goes.
fn expect_focus_on(tab: BrowserTab, control: Str) {
  heirs: List<Text> = match control {
    "Start over" | "Undo" => ["Start over", "Undo"]
    else => [control, "Next sheet", "Throw"]
  }

  expect tab.is_focused(heirs.first_where(heir => tab.is_visible(heir)) else panic("it has none"))
}

test "Undo passes on the focus, whatever ends its offer" {
  tab = open_game()
  tab.press("h")
  tab.click("Start over")
  tab.press_in("Undo", each("enter", "u", "t", "h"))
  expect tab.is_focused("Start over")
}

test "after any move, the focus is on the control that had it, or on the one in its place" {
  set_time_limit(10m)
  (sheet, opening) = each((1, ""), (1, "e"), (1, "tf"), (1, "etf"), (2, "h"))
  control = each(
    "Throw",
    "Next sheet",
    "Take back",
    "Start over",
    "Hint",
    "Go back a sheet",
    "Go on a sheet",
    "Tip left",
    "Speed",
  )

  tab = open_sheet(sheet)
  for key in opening.chars { tab.press("{key}") }
  if not tab.is_visible(control) or tab.is_disabled(control) { return }
  tab.press_in(control, each("enter", "t", "z", "h", "n"))
  expect_focus_on(tab, control)
  wait_for_rest(tab)
  expect_focus_on(tab, control)
}
