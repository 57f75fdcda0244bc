import test_tabs { BrowserTab, wait }
import vectors { vec3 }
import ./helpers/page {
  on_screen, open_game, open_sheet, readings, report, set_up_opening, sheet_canvas, tags,
  wait_for_rest,
}

fn point_at(tab: BrowserTab, x: F64, y: F64, z: F64 = 0.0) {
  pixel = on_screen(tab, vec3(x, y, z))
  tab.point_at(sheet_canvas(), pixel.x, pixel.y)
}

test "the arrow's tip stays under the pointer" {
  target = vec3(each(-4.0, 0.0, 3.0), each(5.0, 8.0), 0.0)
  var throw = Throw { place: 10 }
  Drag(1, throw, over_table.project(target)).follow(edit throw, over_table.project(target))
  expect (arrow(throw).1 - target).length() < 0.2
}

test "dragging far beyond the top of the canvas is a fast throw ahead" {
  var throw = Throw {}
  Drag(1, throw, Point { x: 850.0, y: 300.0 }).follow(edit throw, Point { x: 850.0, y: -9000.0 })
  expect throw == Throw { speed: 40 }
}

test "dragging the die slides it, and dragging the paper aims it" with test_tabs {
  tab = open_game()
  point_at(tab, 0.3, -1.2, z: 1.8)
  tab.pointer_down()
  point_at(tab, -2.7, -1.2, z: 1.8)
  tab.pointer_up()
  expect readings(tab)[..3] == ["30 left", "straight", "16"]

  // This is 4.5 to the right of the hand and 6 ahead, so it's 7.5 away, at 37°.
  point_at(tab, 0.0, 6.0)
  tab.pointer_down()
  point_at(tab, 1.5, 4.8)
  tab.pointer_up()
  point_at(tab, -5.0, 9.0)
  expect readings(tab)[..3] == ["30 left", "37° right", "24"]
}

test "a second finger is ignored, and a canceled touch puts the dials back" with test_tabs {
  tab = open_game()
  ahead = on_screen(tab, vec3(0.0, 7.8, 0.0))
  tab.finger_down(sheet_canvas(), ahead.x, ahead.y)
  tab.finger_down(sheet_canvas(), 100.0, 100.0, finger: 2)
  tab.finger_move(sheet_canvas(), 120.0, 100.0, finger: 2)
  tab.finger_up(finger: 2)
  expect readings(tab)[..3] == ["middle", "straight", "30"]
  tab.cancel_touch()
  expect readings(tab)[..3] == ["middle", "straight", "16"]
}

test "a press on the table skips to the end of a throw, and doesn't aim" with test_tabs {
  tab = open_game()
  tab.click("Throw")
  tab.click(sheet_canvas())
  expect report(tab).starts_with("Printed 5, 1, 2, 6.")
  expect readings(tab)[..3] == ["middle", "straight", "16"]
}

test "Escape cancels a drag" with test_tabs {
  tab = open_game()
  point_at(tab, 4.0, 9.0)
  tab.pointer_down()
  expect readings(tab)[1] == "21° right"
  tab.press("escape")
  point_at(tab, -4.0, 9.0)
  tab.pointer_up()
  expect readings(tab)[..3] == ["middle", "straight", "16"]
}

test "a palm that the screen rejects doesn't cancel the mouse's drag" with test_tabs {
  tab = open_game()
  point_at(tab, 4.0, 9.0)
  tab.pointer_down()
  tab.finger_down(sheet_canvas(), 100.0, 100.0)
  tab.cancel_touch()
  expect readings(tab)[1] == "21° right"
}

test "a drag ends as it would have alone, whatever another pointer does" with test_tabs {
  set_time_limit(2m)
  (from, to, expected) = each(
    (vec3(0.3, -1.2, 1.8), vec3(-2.7, -1.2, 1.8), "30 left, straight, 16"),
    (vec3(0.0, 6.0, 0.0), vec3(4.5, 4.8, 0.0), "middle, 37° right, 24"),
  )

  tab = open_game()
  point_at(tab, from.x, from.y, from.z)
  tab.pointer_down()
  tab.finger_down(sheet_canvas(), 100.0, 100.0)
  tab.finger_move(sheet_canvas(), 300.0, 120.0)
  match each("rests", "lifts", "is canceled") {
    "lifts" => tab.finger_up()
    "is canceled" => tab.cancel_touch()
    else => {}
  }

  point_at(tab, to.x, to.y, to.z)
  tab.pointer_up()
  expect readings(tab)[..3].join(", ") == expected
}

test "a double click skips a throw and changes no dial, and a later drag aims" with test_tabs {
  tab = open_sheet(4)
  set_up_opening(tab, :like_hint)
  tab.click("Throw")
  point_at(tab, 5.0, 10.0)
  tab.double_click(sheet_canvas())
  expect tags(tab) == ["A 11/17"]
  expect readings(tab) == ["21 left", "straight", "16", "8 forward", "none"]

  wait(1s)
  point_at(tab, 0.0, 6.0)
  tab.pointer_down()
  point_at(tab, 2.4, 4.8)
  tab.pointer_up()
  expect readings(tab)[..3] == ["21 left", "37° right", "24"]
}

fn press_table(tab: BrowserTab, pixel: Point, by_finger: Bool) {
  if by_finger {
    tab.finger_down(sheet_canvas(), pixel.x, pixel.y)
    tab.finger_up()
  } else {
    tab.point_at(sheet_canvas(), pixel.x, pixel.y)
    tab.pointer_down()
    tab.pointer_up()
  }
}

test "no run of quick presses that begins by skipping a throw changes a dial" with test_tabs {
  set_time_limit(5m)
  (by_finger, gap, is_at_rest) = (each(false, true), each(50ms, 450ms), each(false, true))
  tab = open_sheet(4)
  set_up_opening(tab, :like_hint)
  before = readings(tab)
  tab.click("Throw")
  if is_at_rest { wait_for_rest(tab) }

  // A press on the paper would aim, and one on the die would slide it.
  pixel = on_screen(tab, each(vec3(5.0, 10.0, 0.0), vec3(-2.1, -1.2, 1.8)))
  for presses in 0..3 {
    press_table(tab, pixel + Point { x: 70.0 * F64(presses % 2), y: 0.0 }, by_finger)
    expect tags(tab) == ["A 11/17"] and readings(tab) == before
    wait(gap)
  }
}
