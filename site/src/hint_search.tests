// Hints that take a search, and the wait for them.
import test_tabs { BrowserTab, wait }
import ./helpers/page {
  ask_for_hint, awards, follow_the_hints, heading, hint_words, hold, open_game, open_sheet,
  readings, report, set_up, set_up_opening, tags, throw_die,
}

with test_tabs

// Leaves sheet 4 at 10/17, which none of the setter's throws would finish.
fn open_at_ten(browser: Str = "tab") -> BrowserTab {
  tab = open_sheet(4, browser)
  set_up_opening(tab, :like_hint)
  hold(tab, 1, 3)
  throw_die(tab)
  expect tags(tab) == ["A 10/17"]
  tab
}

const add_seven = "Add 7 to A. It takes 1 throw from here, which is within par."

test "a hint finishes a sheet from a throw of the player's own" {
  tab = open_at_ten()
  before = set_up(tab)
  ask_for_hint(tab)
  expect report(tab) == add_seven and set_up(tab) == before
  follow_the_hints(tab)
  throw_die(tab)
  expect tags(tab) == ["A 17/17"] and awards(tab) == ["Every total exact", "Within the par of 2"]
}

test "three presses set up the throw that the search found" {
  tab = open_at_ten()
  follow_the_hints(tab)
  expect set_up(tab)
    == "1 on top, 2 facing you, 3 on the right: 10 left, straight, 25, 20 forward, 5 left"
  throw_die(tab)
  expect report(tab) == "Printed 2, 5, 1, 2, 6, 5. Box A has 6 + 4 + 2 + 5 = 17, just right."
}

test "a hint that took a search replaces what was said before it" {
  tab = open_at_ten()
  throw_die(tab)
  tab.click("Take back")
  ask_for_hint(tab)
  expect report(tab) == add_seven
}

test "a hint says when its way ends over par" {
  tab = open_sheet(4)
  set_up_opening(tab, :like_hint)
  throw_die(tab)
  hold(tab, 3, 6)
  throw_die(tab)
  ask_for_hint(tab)
  expect tags(tab) == ["A 16/17"]
  expect report(tab) == "Add 1 to A. It takes 1 throw from here, which is over par."
  follow_the_hints(tab)
  throw_die(tab)
  expect tab.is_visible("Solved in 3 throws") and awards(tab) == ["Every total exact"]
}

fn count_said(tab: BrowserTab) -> Int {
  (_, some(rest)) = hint_words(tab).cut_text("It takes ") else panic("there's no hint")
  rest.cut(' ').0.to_int() else panic("that isn't a count")
}

test "the count falls with each throw, after a reload, a visit to another sheet or in another tab" {
  set_time_limit(2m)
  tabs = [open_sheet(12), open_game()]
  tabs[0].type("Place", "-20")
  throw_die(tabs[0])
  expect tags(tabs[0]).has("D 6/9") and tags(tabs[0]).has("G 3/4")
  between = each("reload", "visit", "other tab")
  var counts = List<Int>(), in_use = 0
  while tabs[in_use].is_visible("Throw") {
    follow_the_hints(tabs[in_use])
    counts.push(count_said(tabs[in_use]))
    throw_die(tabs[in_use])
    match between {
      "reload" => tabs[in_use].reload()
      "visit" => for step in ["Go back a sheet", "Go on a sheet"] { tabs[in_use].click(step) }
      else => in_use = 1 - in_use
    }
  }

  expect counts == [4, 3, 2, 1] and tabs[in_use].is_visible("Solved in 5 throws")
}

test "the hints keep the flower beds clean" {
  tab = open_sheet(10)
  tab.type("Place", "-30")
  tab.type("Speed", "40")
  throw_die(tab)
  expect tags(tab).has("D 3/13")
  for count in [2, 1] {
    follow_the_hints(tab)
    expect count_said(tab) == count
    throw_die(tab)
  }

  expect tags(tab) == ["A keep clean", "B keep clean", "C keep clean", "D 13/13", "E 8/8", "F 6/6"]
}

fn has_third_star(tab: BrowserTab) -> Bool {
  (tab.stored(:local, "progress") else "").contains(`"is_unaided":true`)
}

// In a page test a worker takes 10 ms, and no time passes between steps.
test "while it thinks, the page says so and can be used, and more presses of Hint add no steps" {
  tab = open_at_ten()
  for _ in 0..3 { tab.click("Hint") }
  wait(5ms)
  tab.type("Speed", "3")
  expect report(tab) == "Thinking…" and readings(tab)[2] == "3" and has_third_star(tab)
  wait(5s)
  expect report(tab) == add_seven and readings(tab)[2] == "3" and not has_third_star(tab)
}

test "whatever puts a hint away drops one that hasn't come, which costs no star" {
  set_time_limit(2m)
  (tab, other) = (open_at_ten(), open_game())
  for each_tab in [tab, other] { each_tab.type("Place", "50") }
  tab.click("Hint")
  (mover, buttons) = each<(BrowserTab, List<Text>)>(
    (tab, ["Throw"]),
    (tab, ["Take back"]),
    (tab, ["Start over"]),
    (tab, ["Start over", "Undo"]),
    (tab, ["Go on a sheet"]),
    (tab, ["Go on a sheet", "Go back a sheet"]),
    (tab, []),
    (other, ["Throw"]),
    (other, ["Take back"]),
    (other, ["Start over", "Undo"]),
  )

  for button in buttons { mover.click(button) }
  if buttons.is_empty() { tab.reload() }
  expect report(tab) != "Thinking…"
  progress = tab.stored(:local, "progress")
  wait(5s)
  expect hint_words(tab) == "" and tab.stored(:local, "progress") == progress
  expect has_third_star(tab) == not buttons.has("Take back")
}

test "so do another tab's moves that this one hasn't heard of" {
  (tab, elsewhere) = (open_at_ten(), open_at_ten(browser: "other"))
  elsewhere.click("Start over")
  if each(false, true) { elsewhere.press("u") }
  tab.click("Hint")
  tab.store(:local, "progress", elsewhere.stored(:local, "progress"), is_heard: false)
  wait(5s)
  expect hint_words(tab) == "" and has_third_star(tab) and heading(tab) == heading(elsewhere)
}

test "two tabs that think at once both get the hint" {
  (first, second) = (open_at_ten(), open_game())
  first.click("Hint")
  wait(5ms)
  second.click("Hint")
  wait(5s)
  expect report(first) == add_seven and report(second) == add_seven
}
