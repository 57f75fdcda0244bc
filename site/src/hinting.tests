// A hint's three steps: what each press of Hint sets up, and what the report says of it.
import random { Rng }
import test_tabs { BrowserTab, css }
import ./helpers/page {
  ask_for_hint, awards, follow_the_hints, held, hint_words, hold, open_game, open_sheet, readings,
  report, set_dials, set_up, set_up_of, set_up_opening, sheet_canvas, solve_first_sheet, tags,
  throw_die, usual_set_up,
}
import ./throw { Dial, Throw }

with test_tabs

const third_sheet_hint = "Add 3 to A and 4 to B. It takes 1 throw from here, which is within par."

fn says_ready(tab: BrowserTab) -> Bool { report(tab).contains("ready") }
fn says_dials_set(tab: BrowserTab) -> Bool { report(tab).contains("dials are set") }
fn offers_again(tab: BrowserTab) -> Bool { report(tab).ends_with("Hint will set it up again.") }

fn drag_on_paper(tab: BrowserTab) {
  tab.point_at(sheet_canvas(), 500.0, 300.0)
  tab.pointer_down()
  tab.point_at(sheet_canvas(), 520.0, 280.0)
  tab.pointer_up()
}

test "a hint says what to add, then sets the dials, then turns the die, and costs a star" {
  tab = open_sheet(3)
  tab.click("Hint")
  expect report(tab) == "Add 3 to A and 4 to B. It takes 1 throw from here, which is within par."
  expect set_up(tab) == usual_set_up
  tab.click("Hint")
  expect readings(tab) == ["25 left", "straight", "20", "8 forward", "none"]
  expect held(tab) == "1 on top, 2 facing you, 3 on the right"
  tab.click("Hint")
  expect held(tab) == "3 on top, 1 facing you, 2 on the right"
  throw_die(tab)
  expect tags(tab) == ["A 3/3", "B 4/4"] and tab.is_disabled("Hint")
  expect awards(tab) == ["Every total exact", "Within the par of 1"]
}

test "a hint's words stay through its three steps, and go with the throw" {
  tab = open_sheet(12)
  said = "Add 2 to A, 9 to D and 3 to G. It takes 5 throws from here, which is within par."
  tab.click("Hint")
  expect report(tab) == said and set_up(tab) == usual_set_up
  tab.click("Hint")
  expect readings(tab) == ["14 left", "8° left", "30", "6 forward", "none"]
  expect held(tab).starts_with("1 on top, 2 facing you")
  expect report(tab) == "{said} The dials are set. Work out how to hold the die, or ask again."
  tab.click("Hint")
  expect held(tab).starts_with("3 on top, 5 facing you")
  expect report(tab) == "{said} The die is turned, and ready to throw."
  throw_die(tab)
  expect hint_words(tab) == "" and report(tab).starts_with("Printed")
  tab.click("Hint")
  expect report(tab).ends_with("It takes 4 throws from here, which is within par.")
}

test "a hint can be followed by hand, and skips its second step if the dials are right" {
  tab = open_sheet(4)
  tab.click("Hint")
  set_up_opening(tab, :unlike_hint)
  for turn in ["Tip left", "Tip right"] { tab.click(turn) }
  expect report(tab) == "Add 11 to A. It takes 2 throws from here, which is within par."
  throw_die(tab)
  expect tags(tab) == ["A 11/17"]
  tab.click("Hint")
  expect report(tab) == "Add 6 to A. It takes 1 throw from here, which is within par."
  tab.type("Place", "-21")
  tab.click("Hint")
  expect held(tab).starts_with("3 on top, 5 facing you")
}

test "a press after the third puts back the dials, and the next the die" {
  tab = open_sheet(3)
  follow_the_hints(tab)
  hinted = set_up(tab)
  tab.type("Speed", "3")
  tab.click("Tip left")
  turned = held(tab)
  tab.click("Hint")
  expect readings(tab)[2] == "20" and held(tab) == turned
  tab.click("Hint")
  expect set_up(tab) == hinted
}

test "Hint is off on a spoiled sheet, and begins again at its first step after a reload" {
  tab = open_sheet(4)
  set_up_opening(tab, :like_hint)
  for _ in 0..2 { throw_die(tab) }
  tab.press("h")
  expect tags(tab) == ["A 22/17"] and tab.is_disabled("Hint") and hint_words(tab) == ""
  tab.click("Take back")
  for _ in 0..2 {
    tab.click("Hint")
    expect report(tab) == "Add 6 to A. It takes 1 throw from here, which is within par."
    expect set_up(tab) == set_up_of(:like_hint)
    tab.reload()
    expect hint_words(tab) == ""
  }
}

test "a reload after a hint doesn't give its star back" {
  tab = open_sheet(1)
  tab.click("Hint")
  tab.reload()
  solve_first_sheet(tab)
  expect awards(tab) == ["Every total exact", "Within the par of 1"]
  tab.click("Sheets")
  expect tab.is_visible("2 of 36 stars")
}

test "what a hint said goes when the sheet does" {
  tab = open_sheet(1)
  tab.double_click("Hint")
  expect report(tab).ends_with("within par. The die is turned, and ready to throw.")
  tab.click("Go on a sheet")
  expect report(tab).starts_with("Prints in one box add up.")
}

test "starting over in another tab puts a hint's words away, and wins back the star" {
  (first, second) = (open_sheet(3), open_game())
  first.click("Hint")
  expect hint_words(first) != "" and hint_words(second) == ""
  second.click("Start over")
  expect hint_words(first) == ""
  hold(first, 3, 1)
  set_dials(first, Throw { place: -25, speed: 20, tumble: 8 })
  throw_die(first)
  expect awards(first).size == 3
}

test "the die is no longer said to be ready once it's been turned" {
  tab = open_sheet(3)
  follow_the_hints(tab)
  tab.click("Tip forward")
  expect hint_words(tab) == third_sheet_hint and not says_ready(tab) and offers_again(tab)
  tab.click("Hint")
  expect held(tab).starts_with("3 on top, 1 facing you") and says_ready(tab)
  throw_die(tab)
  expect tags(tab) == ["A 3/3", "B 4/4"] and awards(tab).size == 2
}

test "the dials are no longer said to be set once one has moved" {
  tab = open_sheet(3)
  follow_the_hints(tab)
  tab.type("Speed", "30")
  expect not says_ready(tab) and not says_dials_set(tab) and offers_again(tab)
  tab.click("Hint")
  expect readings(tab)[2] == "20" and says_dials_set(tab)
  drag_on_paper(tab)
  expect readings(tab)[1] != "straight"
  expect hint_words(tab) == third_sheet_hint and not says_dials_set(tab) and offers_again(tab)
}

test "what the report says of the set-up comes back when a dial or the die is put back" {
  tab = open_sheet(3)
  for _ in 0..2 { tab.click("Hint") }
  hold(tab, 3, 1)
  dials_set = "The dials are set. Work out how to hold the die, or ask again."
  expect report(tab).ends_with(dials_set)
  tab.type("Twist", "1")
  expect report(tab).ends_with("You’ve changed the throw. Hint will set it up again.")
  tab.type("Twist", "0")
  expect report(tab).ends_with(dials_set)
  tab.click("Hint")
  expect report(tab).ends_with("The die is turned, and ready to throw.")
  tab.click("Tip left")
  expect report(tab).ends_with("You’ve moved the die. Hint will set it up again.")
  tab.click("Tip right")
  expect report(tab).ends_with("The die is turned, and ready to throw.")
}

test "choosing the same sheet leaves a hint showing, and a visit to another leaves only its set-up" {
  tab = open_sheet(3)
  follow_the_hints(tab)
  tab.click("Sheets")
  tab.click(css(".shelf li:nth-child(3) button"))
  expect hint_words(tab) == third_sheet_hint and says_ready(tab)
  for button in ["Go on a sheet", "Go back a sheet"] { tab.click(button) }
  expect report(tab).starts_with("Opposite faces add up to seven")
  expect set_up(tab)
    == "3 on top, 1 facing you, 2 on the right: 25 left, straight, 20, 8 forward, none"
  tab.click("Hint")
  expect report(tab) == third_sheet_hint
  tab.click("Hint")
  expect says_ready(tab)
}

test "the hints solve a sheet that the die set, whose stars Sheets doesn't count" {
  tab = open_sheet(13)
  expect report(tab) == "The die set this sheet itself, in 2 throws. Can you match it?"
  tab.click("Hint")
  expect report(tab) == "Add 1 to A and 13 to D. It takes 2 throws from here, which is within par."
  for _ in 0..2 { tab.click("Hint") }
  expect set_up(tab)
    == "6 on top, 5 facing you, 3 on the right: 6 right, 5° right, 20, 12 forward, none"
  throw_die(tab)
  follow_the_hints(tab)
  throw_die(tab)
  expect awards(tab).size == 2
  tab.click("Sheets")
  expect tab.is_visible("0 of 36 stars") and tab.is_visible("Play sheet 14")
}

test "presses of Hint that move nothing leave the set-up the player's own" {
  tab = open_sheet(4)
  set_up_opening(tab, :like_hint)
  for _ in 0..2 { tab.click("Hint") }
  if each(true, false) {
    throw_die(tab)
    expect tags(tab) == ["A 11/17"]
  }

  if each(false, true) { tab.reload() }
  tab.click("Start over")
  expect set_up(tab) == set_up_of(:like_hint)
}

test "presses that move nothing still cost that attempt's third star, and not the next one's" {
  tab = open_sheet(1)
  tab.click("Turn clockwise")
  for _ in 0..2 { tab.click("Hint") }
  throw_die(tab)
  expect tags(tab) == ["A 4/4"] and awards(tab).size == 2
  tab.click("Start over")
  expect held(tab).starts_with("1 on top, 3 facing you")
  throw_die(tab)
  expect awards(tab).size == 3
}

fn expect_to_start_over_as_usual(tab: BrowserTab) {
  throw_die(tab)
  tab.click("Start over")
  expect set_up(tab) == usual_set_up and report(tab).contains("a hint’s would cost the third star")
}

test "a press that only turns the die makes the set-up a hint's" {
  tab = open_sheet(4)
  set_up_opening(tab, :like_hint)
  tab.click("Turn clockwise")
  for _ in 0..2 { tab.click("Hint") }
  expect set_up(tab) == set_up_of(:like_hint)
  expect_to_start_over_as_usual(tab)
}

test "a press that moves nothing leaves a hint's set-up a hint's" {
  tab = open_sheet(3)
  for _ in 0..2 { tab.click("Hint") }
  hold(tab, 3, 1)
  tab.click("Hint")
  expect_to_start_over_as_usual(tab)
}

// The total on each box's tag.
fn totals(tab: BrowserTab) -> List<Int> {
  tags(tab).map(tag => tag[2..].cut('/').0.to_int() else panic("that isn't a total"))
}

// The totals that following the hint's words would leave.
fn promised_totals(tab: BrowserTab) -> List<Int> {
  var promised = totals(tab)
  for index, tag in tags(tab) {
    (before, some(_)) = hint_words(tab).cut_text(" to {tag[..1]}") else continue
    promised[index] += (before.cut_last(' ').1 else "").to_int() else panic("those aren't pips")
  }

  promised
}

// Some of these leave the set-up as it was, and some put back what an earlier one changed.
fn meddle(tab: BrowserTab, other: BrowserTab, edit rng: Rng) {
  dial = Dial.all[rng.below(Dial.all.size)]
  setting = tab.value(dial.label).to_int() else panic("a dial has a number")
  match rng.below(12) {
    0..=4 => tab.press(["q", "w", "e", "a", "s", "d"][rng.below(6)])
    5..=7 => tab.type(dial.label, "{(setting + rng.below(3) - 1).clamp(dial.low, dial.high)}")
    8 => tab.press("z")
    9 => tab.reload()
    10 => for key in ["t", "f", "z"] { other.press(key) }
    else => {
      // This tab hears only afterward of moves that leave the sheet as it was.
      saved = tab.stored(:local, "progress") else ""
      tab.store(:local, "progress", saved.replace(`"moves":`, `"moves":1`))
    }
  }
}

test "whatever is done after a hint, what the report says of the set-up is true" {
  set_time_limit(2m)
  var rng = random.new(each(0..3)), hinted_dials: List<Text>? = none, ready_throws = 0
  (tab, other) = (open_sheet(each(4, 12)), open_game())
  for _ in 0..80 {
    if rng.below(3) > 0 {
      was_shown = hint_words(tab) != ""
      ask_for_hint(tab)
      if was_shown { hinted_dials = readings(tab) }
    } else {
      meddle(tab, other, edit rng)
    }

    if hint_words(tab) == "" { hinted_dials = none }
    if says_ready(tab) or says_dials_set(tab) {
      expect readings(tab) == hinted_dials
    } else {
      expect offers_again(tab) == (hinted_dials is not none)
    }

    if says_ready(tab) and rng.below(4) == 0 {
      promised = promised_totals(tab)
      for key in ["t", "f"] { tab.press(key) }
      expect totals(tab) == promised
      if tab.is_visible("Next sheet") { tab.press("z") }
      hinted_dials = none
      ready_throws += 1
    }
  }

  expect ready_throws > 0
}
