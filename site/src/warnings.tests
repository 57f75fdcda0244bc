// What the page says when it can't save, and where.
import test_tabs { BrowserTab, css }
import ./playing { open_game, report, tags, throw_die }

with test_tabs

const notice = "Your changes couldn't be saved on this device."

// These have to be in the window, with no message on top of them.
fn expect_clear(tab: BrowserTab, height: Int, parts: [Str]) {
  messages = tab.bounding_boxes(css("#notices, .toast"))
  for part in parts {
    boxes = tab.bounding_boxes(css(part))
    expect not boxes.is_empty()
    for box in boxes {
      expect box.y >= 0.0 and box.y + box.height <= F64(height)
      expect not messages.any(message => message.overlaps(box))
    }
  }
}

// This is case 8 of the ticket "Five places where the page misleads me or gets in my way".
test "the notice of a failed save leaves the report and Throw clear" {
  tab = open_game()
  (width, height) = each((360, 740), (1280, 800))
  tab.resize(width, height)
  tab.set_storage_full(true)
  tab.click("Turn clockwise")
  expect tab.is_visible(notice) and report(tab).starts_with("The pencil shows")
  expect_clear(tab, height, [".report", ".actions button"])
  throw_die(tab)
  expect tags(tab) == ["A 4/4"] and tab.is_visible(notice)
  tab.click("Dismiss")
  expect not tab.is_visible(notice)
}
