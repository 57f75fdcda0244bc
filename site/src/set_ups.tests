import test_tabs { BrowserTab, css }
import vectors { vec3 }
import ./helpers/page {
  follow_the_hints, heading, on_screen, open_game, open_sheet, readings, report, set_up, set_up_of,
  set_up_opening, sheet_canvas, store_game, tags, throw_die, usual_set_up,
}

with test_tabs

test "a sheet keeps its set-up through a visit to another, and a reload" {
  tab = open_sheet(4)
  set_up_opening(tab, :like_hint)
  tab.click("Go on a sheet")
  expect set_up(tab) == usual_set_up
  tab.click("Go back a sheet")
  expect set_up(tab) == set_up_of(:like_hint)
    and heading(tab) == ["4. Top it up", "0 throws · par 2"]
  tab.reload()
  expect set_up(tab) == set_up_of(:like_hint)
    and heading(tab) == ["4. Top it up", "0 throws · par 2"]
}

test "a set-up is kept whichever button made it" {
  tab = open_sheet(4)
  set_up_opening(tab, :like_hint)
  throw_die(tab)
  tab.type("Twist", "3")
  button = each("Tip left", "Hint", "Take back", "Start over")
  if button == "Hint" { tab.click(button) }
  before = set_up(tab)
  tab.click(button)
  after = set_up(tab)
  tab.reload()
  expect after != before and set_up(tab) == after
}

test "a drag's set-up is kept, unless the drag is canceled" {
  tab = open_game()
  ahead = on_screen(tab, vec3(0.0, 7.8, 0.0))
  tab.finger_down(sheet_canvas(), ahead.x, ahead.y)
  is_canceled = each(false, true)
  if is_canceled { tab.cancel_touch() } else { tab.finger_up() }
  tab.reload()
  expect readings(tab)[2] == if is_canceled { "16" } else { "30" }
}

test "a saved game with no set-up that can be read opens whole, with the usual one" {
  tab = open_game()
  store_game(tab, 4, `{"throws": [{"place": -21, "tumble": 8}], "is_unaided": true, "best": 2}`)
  impossible = `{"kept": [[4, {"throw": {"speed": 41}, "is_unaided": true}]]}`
  if each(false, true) { tab.store(:local, "set-ups", each("oops", impossible)) }
  tab.reload()
  expect set_up(tab) == usual_set_up and tags(tab) == ["A 11/17"]
  tab.click("Sheets")
  expect tab.is_visible("2 of 36 stars")
}

test "setting up writes nothing to the progress, and disturbs no other tab" {
  (first, second) = (open_sheet(4), open_game())
  set_up_opening(first, :like_hint)
  first.click("Throw")

  // Any save would write this out afresh, without the space.
  progress = " " + (first.stored(:local, "progress") else panic("the throw wasn't saved"))
  second.store(:local, "progress", progress, is_heard: false)
  second.click("Tip left")
  second.type("Speed", "30")
  expect second.stored(:local, "progress") == progress
  expect report(first) == "Rolling…" and set_up(first) == set_up_of(:like_hint)
}

test "a hint's set-up doesn't come back once its attempt has gone, however that went" {
  tab = open_sheet(3)
  follow_the_hints(tab)
  hinted = tab.stored(:local, "set-ups")
  match each("damaged", "started over unheard", "started over, but the set-up wasn't saved") {
    "damaged" => {
      tab.store(:local, "progress", "oops")
      tab.reload()
    }
    "started over unheard" => {
      tab.store(:local, "progress", `{"number": 3}`, is_heard: false)
      tab.type("Twist", "1")
      tab.type("Twist", "0")
    }
    else => {
      tab.click("Start over")
      tab.store(:local, "set-ups", hinted)
    }
  }

  if each(false, true) { tab.reload() }
  for sheet in [5, 3] {
    tab.click("Sheets")
    tab.click(css(".shelf li:nth-child({sheet}) button"))
  }

  expect set_up(tab) == usual_set_up
}

test "a set-up that was saved with no source is the player's, unless there may have been a hint" {
  (is_unaided, source) = each((true, Source.player), (false, Source.unrecorded))
  text = `{"kept": [[4, {"throw": {"aim": 5}, "is_unaided": ` + "{is_unaided}" + `}]]}`
  expect json.decode<SetUps>(text).at(4, false) == SetUp { throw: Throw { aim: 5 }, source }
}
