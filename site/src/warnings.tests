// What the page says when it can't save, and where.
import test_tabs { BrowserTab, css }
import ./helpers/page { open_game, report, tags, throw_die }

with test_tabs

const notice = "Your changes couldn't be saved on this device."

// These have to be in the window, with no message on top of them.
fn expect_clear(tab: BrowserTab, height: Int, parts: [Str]) {
  messages = tab.bounding_boxes(css("#notices, .toast"))
  for part in parts {
    boxes = tab.bounding_boxes(css(part))
    expect not boxes.is_empty()
    for box in boxes {
      expect box.y >= 0.0 and box.y + box.height <= F64(height)
      expect not messages.any(message => message.overlaps(box))
    }
  }
}

test "the notice of a failed save leaves the report and Throw clear" {
  tab = open_game()
  (width, height) = each((360, 740), (1280, 800))
  tab.resize(width, height)
  tab.set_storage_full(true)
  tab.click("Turn clockwise")
  expect tab.is_visible(notice) and report(tab).starts_with("The pencil shows")
  expect_clear(tab, height, [".report", ".actions button"])
  throw_die(tab)
  expect tags(tab) == ["A 4/4"] and tab.is_visible(notice)
  tab.click("Dismiss")
  expect not tab.is_visible(notice)
}

test "no message covers the report, a control or another message, whatever failed" {
  set_time_limit(3m)
  tab = open_game()
  damage = each("", `[2, {"best": 4}]`)
  tab.store(:local, "progress", `{"number": 12, "records": [` + damage + `]}`)
  tab.reload()
  tab.set_storage_full(true)
  for (width, height) in [(360, 740), (412, 915), (768, 1024), (1280, 800), (1920, 1080)] {
    tab.resize(width, height)
    for button in ["Tip left", "Sound", "Sound", "Go on a sheet", "Go back a sheet", "Hint"] {
      tab.click(button)
      expect tab.is_visible(notice)
      expect_clear(tab, height, [".report", ".pad button", ".dials > *", ".actions button"])
      messages = tab.bounding_boxes(css("#notices, .toast"))
      expect (messages.size == 1) == (damage == "")
      for at, box in messages {
        expect box.x >= 0.0 and box.x + box.width <= F64(width) and box.y >= 0.0
        expect not messages[..at].any(other => other.overlaps(box))
      }

      // The notice may be up for a whole game, so it mustn't hide a total or the arrows either.
      if damage == "" { expect_clear(tab, height, [".tag", ".sheet-bar button"]) }
    }
  }
}
