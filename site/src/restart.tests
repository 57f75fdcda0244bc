// Which set-up Start over leaves in the hand.
import json
import test_tabs { BrowserTab, wait }
import ./helpers/page {
  awards, follow_the_hints, forecast, heading, hold, open_game, open_sheet, readings, report,
  says_first_throw, says_usual, set_dials, set_up, set_up_of, set_up_opening, store_game, tags,
  throw_die, undo_offer, usual_set_up,
}
import ./throw { Dial }

with test_tabs

fn make_opening() -> BrowserTab {
  tab = open_sheet(4)
  set_up_opening(tab, :unlike_hint)
  throw_die(tab)
  expect tags(tab) == ["A 11/17"]
  tab
}

test "Start over sets up the first throw, and the sheet keeps it" {
  tab = make_opening()
  hold(tab, 3, 6)
  throw_die(tab)
  expect tags(tab) == ["A 16/17"]
  tab.click("Start over")
  expect tags(tab) == ["A 0/17"] and heading(tab)[1] == "0 throws · par 2"
  expect set_up(tab) == set_up_of(:unlike_hint) and report(tab) == says_first_throw
  throw_die(tab)
  expect tags(tab) == ["A 11/17"]
  hold(tab, 3, 5)
  throw_die(tab)
  expect tags(tab) == ["A 17/17"] and awards(tab).size == 3

  tab.reload()
  tab.click("Start over")
  expect set_up(tab) == set_up_of(:unlike_hint)
  tab.click("Go on a sheet")
  expect set_up(tab) == usual_set_up
  tab.click("Go back a sheet")
  tab.reload()
  expect set_up(tab) == set_up_of(:unlike_hint)
  tab.click("Sheets")
  expect tab.is_visible("3 of 36 stars")
}

test "a throw that was taken back isn't the first" {
  tab = open_sheet(3)
  set_dials(tab, Throw { place: -24, speed: 20, tumble: 8 })
  throw_die(tab)
  expect tags(tab) == ["A 1/3", "B 6/4"]
  tab.click("Take back")
  hold(tab, 3, 1)
  throw_die(tab)
  expect awards(tab).size == 2
  tab.click("Start over")
  expect set_up(tab)
    == "3 on top, 1 facing you, 2 on the right: 24 left, straight, 20, 8 forward, none"
  throw_die(tab)
  expect awards(tab).size == 3
}

test "with no throw on the sheet, the set-up stays as it is" {
  tab = make_opening()
  tab.click("Take back")
  tab.type("Aim", "5")
  tab.click("Start over")
  expect report(tab) == "Started over. {undo_offer}"
  if each(false, true) { tab.reload() }
  expect readings(tab) == ["25 left", "5° right", "16", "8 forward", "none"]
}

test "a throw that scored nothing can be the first" {
  tab = open_sheet(4)
  tab.type("Place", "50")
  throw_die(tab)
  expect report(tab).ends_with("Nothing landed in a box.")
  set_up_opening(tab, :unlike_hint)
  throw_die(tab)
  expect tags(tab) == ["A 11/17"]
  tab.click("Start over")
  expect readings(tab) == ["50 right", "straight", "16", "6 forward", "none"]
}

test "a throw that's still rolling can be the first" {
  tab = open_sheet(4)
  set_up_opening(tab, :unlike_hint)
  tab.click("Throw")
  wait(400ms)
  tab.type("Speed", "30")
  expect report(tab) == "Rolling…"
  tab.click("Start over")
  wait(5s)
  expect tags(tab) == ["A 0/17"] and set_up(tab) == set_up_of(:unlike_hint)
}

test "a throw that was made in another tab can be the first" {
  (first, second) = (open_sheet(4), open_game())
  set_up_opening(first, :unlike_hint)
  throw_die(first)
  second.click("Start over")
  expect tags(first) == ["A 0/17"]
    and tags(second) == ["A 0/17"]
    and set_up(second) == set_up_of(:unlike_hint)
}

test "on a spoiled sheet too, the pencil shows the first throw as it did before it was made" {
  tab = open_sheet(4)
  set_up_opening(tab, :unlike_hint)
  penciled = forecast(tab)
  for _ in 0..2 { throw_die(tab) }
  expect tags(tab) == ["A 22/17"] and forecast(tab) == "The sheet"
  tab.click("Start over")
  expect forecast(tab) == penciled and penciled.contains("box A")
}

test "starting over puts away what a hint set up" {
  tab = open_sheet(3)
  follow_the_hints(tab)
  tab.click("Start over")
  expect readings(tab) == ["middle", "straight", "16", "6 forward", "none"]
}

test "a hint's set-up doesn't outlast Start over, whatever comes between" {
  set_time_limit(2m)
  var tab = open_sheet(3)
  for _ in 0..2 { tab.click("Hint") }
  if each(false, true) { tab.click("Hint") } else { hold(tab, 3, 1) }
  for button in each<List<Text>>([], ["Throw"], ["Throw", "Take back"]) { tab.click(button) }
  match each("nothing", "reload", "visit", "other tab", "undo") {
    "reload" => tab.reload()
    "visit" => for button in ["Go on a sheet", "Go back a sheet"] { tab.click(button) }
    "other tab" => tab = open_game()
    "undo" => for button in ["Start over", "Undo"] { tab.click(button) }
    else => {}
  }

  tab.click("Start over")
  expect set_up(tab) == usual_set_up and report(tab) == says_usual
  tab.reload()
  expect set_up(tab) == usual_set_up
}

test "nor does it if a dial is moved and put back, or if the dials move after it's thrown" {
  tab = open_sheet(4)
  follow_the_hints(tab)
  is_thrown = each(false, true)
  if is_thrown { throw_die(tab) }
  tab.type("Twist", "1")
  if not is_thrown { tab.type("Twist", "0") }
  tab.click("Start over")
  expect set_up(tab) == usual_set_up and report(tab) == says_usual
}

test "nor does a later throw's hint, once another tab has taken back the throws before it" {
  (first, second) = (make_opening(), open_game())
  follow_the_hints(first)
  second.click("Take back")
  if each(false, true) { throw_die(first) }
  first.click("Start over")
  expect set_up(first) == usual_set_up and report(first) == says_usual
}

test "the player's own first throw is set up, even if it's the one that a hint would give" {
  set_time_limit(2m)
  tab = open_sheet(4)
  match each("no hint", "words", "an earlier attempt's") {
    "words" => tab.click("Hint")
    "an earlier attempt's" => {
      follow_the_hints(tab)
      tab.click("Start over")
    }
    else => {}
  }

  set_up_opening(tab, :like_hint)
  throw_die(tab)
  follow_the_hints(tab)
  button = each("Throw", "Take back")
  tab.click(button)
  if each(false, true) { tab.reload() }
  tab.click("Start over")
  expect set_up(tab) == set_up_of(:like_hint)
    and (report(tab) == says_first_throw) == (button == "Throw")
}

test "a hint's set-up becomes the player's own when they change any dial" {
  tab = open_sheet(4)
  follow_the_hints(tab)
  tab.type(each(Dial.all).label, "5")
  changed = set_up(tab)
  if each(false, true) { throw_die(tab) }
  tab.click("Start over")
  expect set_up(tab) == changed
}

test "in an older saved game, only the setter's dials on an attempt with no third star are a hint's" {
  (place, is_unaided, expected) = each(
    (-25, true, set_up_of(:unlike_hint)),
    (-25, false, set_up_of(:unlike_hint)),
    (-21, true, set_up_of(:like_hint)),
    (-21, false, usual_set_up),
  )
  tab = open_game()
  record = json.fill(`{"throws": [{"place": ?, "tumble": 8}], "is_unaided": ?}`, place, is_unaided)
  store_game(tab, 4, record)
  tab.reload()
  expect tags(tab) == ["A 11/17"]
  if each(false, true) { tab.click("Take back") }
  tab.click("Start over")
  if each(false, true) { tab.reload() }
  expect set_up(tab) == expected
}

test "the same goes for a set-up that an older game kept" {
  (place, expected) = each((-25, set_up_of(:unlike_hint)), (-21, usual_set_up))
  tab = open_game()
  store_game(tab, 4, `{"is_unaided": false}`)
  kept =
    json.fill(`{"kept": [[4, {"throw": {"place": ?, "tumble": 8}, "is_unaided": false}]]}`, place)
  tab.store(:local, "set-ups", kept)
  tab.reload()
  expect readings(tab)[0] == "{-place} left"
  tab.click("Start over")
  expect set_up(tab) == expected
}

test "How to play says what Start over does" {
  tab = open_game()
  tab.click("How to play")
  expect tab.screen().contains("sets up your first throw again without making it")
}
