// Steps and questions that the page's tests share.
import test_tabs { BrowserTab, TestColor, becomes_true, css, open_tab }
import ../picture/camera
import ../pose { Vector }
import ../throw { Throw }

// A low frame rate makes a throw quick to test, and without sound it needs no real browser.
pub fn open_game(browser: Str = "tab") -> BrowserTab {
  tab = open_tab("/", browser: browser)
  tab.set_frame_rate(5)
  tab.store(:local, "muted", "true")
  tab
}

pub fn report(tab: BrowserTab) -> Text { tab.texts(css(".report")).join("") }
pub fn tags(tab: BrowserTab) -> List<Text> { tab.texts(css(".tag")) }

// What the toasts say, without their buttons.
pub fn warnings(tab: BrowserTab) -> Text { tab.texts(css(".toast")).join(" ").replace(" ×", "") }

pub fn wait_for_rest(tab: BrowserTab) { expect becomes_true(8s, () => report(tab) != "Rolling…") }

pub fn throw_die(tab: BrowserTab) {
  tab.click("Throw")
  wait_for_rest(tab)
}

pub fn forecast(tab: BrowserTab) -> Text {
  tab.attribute(css(".table canvas"), "aria-label") else ""
}

pub fn held(tab: BrowserTab) -> Text { tab.attribute(css(".turner canvas"), "aria-label") else "" }
pub fn readings(tab: BrowserTab) -> List<Text> { tab.texts(css(".dials .reading")) }

// How the die is held, and the five dials. A solved sheet shows neither.
pub fn set_up(tab: BrowserTab) -> Text? {
  if tab.is_visible("Next sheet") { none } else { "{held(tab)}: {readings(tab).join(", ")}" }
}

pub const usual_set_up =
  "1 on top, 2 facing you, 3 on the right: middle, straight, 16, 6 forward, none"

// What the report says after Start over.
pub const undo_offer = "Undo (U) brings back your throws and your set-up."
pub const says_first_throw = "Started over, and set up your first throw. {undo_offer}"

pub const says_usual =
  "Started over with the usual set-up, since a hint’s would cost the third star. {undo_offer}"

pub fn heading(tab: BrowserTab) -> List<Text> { tab.texts(css(".sheet-bar hgroup > *")) }
pub fn awards(tab: BrowserTab) -> List<Text> { tab.texts(css(".earned")) }

pub fn open_sheet(number: Int, browser: Str = "tab") -> BrowserTab {
  tab = open_game(browser)
  for _ in 1..number { tab.click("Go on a sheet") }
  tab
}

// Saves a game that's open at this sheet, and has no other's record. The record is JSON, so that it
// can leave out fields, as older games do.
pub fn store_game(tab: BrowserTab, number: Int, record: Str) {
  tab.store(:local, "progress", "\{\"number\": {number}, \"records\": [[{number}, {record}]]}")
}

pub fn hold(tab: BrowserTab, top: Int, near: Int) {
  for tip in ["Tip forward", "Tip left"] {
    for _ in 0..4 {
      if not held(tab).starts_with("{top} on top") { tab.click(tip) }
    }
  }

  while not held(tab).contains("{near} facing you") { tab.click("Turn clockwise") }
}

// This leaves the die as it's held, whatever the throw's grip.
pub fn set_dials(tab: BrowserTab, throw: Throw) {
  for (label, setting) in [
    ("Place", throw.place),
    ("Aim", throw.aim),
    ("Speed", throw.speed),
    ("Tumble", throw.tumble),
    ("Twist", throw.twist),
  ] {
    tab.type(label, "{setting}")
  }
}

// Two first throws that put 6 and 5 in the box on sheet 4. One is the very throw that the first
// hint gives there, and has the second hint's dials. No hint gives the other.
pub table Opening | place: Int {
  like_hint       | -21
  unlike_hint     | -25
}

pub fn set_up_opening(tab: BrowserTab, opening: Opening) {
  tab.type("Place", "{opening.place}")
  tab.type("Tumble", "8")
}

// What set_up_opening makes of the usual set-up.
pub fn set_up_of(opening: Opening) -> Text {
  "1 on top, 2 facing you, 3 on the right: {-opening.place} left, straight, 16, 8 forward, none"
}

pub fn solve_first_sheet(tab: BrowserTab) {
  tab.click("Turn clockwise")
  throw_die(tab)
}

pub fn ask_for_hint(tab: BrowserTab) {
  tab.click("Hint")
  expect becomes_true(2s, () => report(tab) != "Thinking…")
}

pub fn follow_the_hints(tab: BrowserTab) {
  for _ in 0..3 { ask_for_hint(tab) }
}

// What a hint's first step said, for as long as that shows.
pub fn hint_words(tab: BrowserTab) -> Text { tab.texts(css(".report b")).join("") }

pub fn sheet_canvas() -> Text { css(".table canvas") }

// Where a point on the table is shown, in pixels from the canvas's corner on the screen.
pub fn on_screen(tab: BrowserTab, point: Vector) -> camera.Point {
  camera.over_table.project(point) * (tab.bounding_box(sheet_canvas()).width / F64(camera.width))
}

pub fn color_at(tab: BrowserTab, point: Vector) -> TestColor {
  pixel = on_screen(tab, point)
  tab.color_at(sheet_canvas(), pixel.x, pixel.y)
}
