import test_tabs { BrowserTab, css }
import vectors { vec3 }
import ../book
import ../helpers/page { follow_the_hints, open_sheet, sheet_canvas }
import ../pose { Vector }
import ../setter { SheetNumber }
import ./shapes { Plane }

// Points all round the outlines of prints that only just count in the box, at any angle.
fn furthest_ink(box: Box) -> List<Vector> {
  reach = Plane.flat(vec3(0.0, 0.0, 0.0)).rounded_square(0.9, 0.14).map(point => point.length())
  var points = List<Vector>()
  for x in box.left..=box.right by 10 {
    for y in box.near..=box.far by 10 {
      if box.left < x < box.right and box.near < y < box.far { continue }
      points.append(Plane.flat(on_paper(Spot { x, y })).disc(0.02 + (reach.max() else 0.0)))
    }
  }

  points
}

fn expect_clear(areas: [Area], sheet: Sheet) {
  inked = sheet.boxes.flat_map(furthest_ink).map(point => over_table.project(point))
  for index, area in areas {
    (low, high) = (area.corner, area.corner + area.size)
    expect low.x >= -1.0 and low.y >= -1.0 and high.x <= 1701.0 and high.y <= 1341.0
    expect not inked.any(pixel => low.x <= pixel.x <= high.x and low.y <= pixel.y <= high.y)
    expect not sheet.boxes.any(box => area.nearest(middle_of(box)) == middle_of(box))
    expect not areas[..index].any(other => other.overlaps(area))
  }
}

fn expect_good_places(number: SheetNumber) {
  sheet = setter.numbered(number).sheet
  tags = place(sheet)
  expect tags.map(tag => tag.box) == sheet.boxes
  expect_clear(tags.map(tag => tag.room), sheet)
  for index, tag in tags { expect sheet.box_at(tag.pin) == index }
}

test "no tag can hide a print that counts, and each is pinned to its own box" {
  expect_good_places(each(1..=40))
}

// Where the page has put the tags, in the canvas's pixels.
fn shown_areas(tab: BrowserTab) -> List<Area> {
  canvas = tab.bounding_box(sheet_canvas())
  scale = F64(camera.width) / canvas.width
  tab.bounding_boxes(css(".tag")).map(tag => Area {
    corner: vec2(tag.x - canvas.x, tag.y - canvas.y) * scale,
    size: vec2(tag.width, tag.height) * scale,
  })
}

fn expect_shown_in_place(tab: BrowserTab, sheet: Sheet) {
  tags = place(sheet)
  for (width, height) in [(1280, 800), (360, 740), (320, 480), (740, 360), (2560, 1440)] {
    tab.resize(width, height)
    areas = shown_areas(tab)
    expect_clear(areas, sheet)
    for index, tag in tags {
      expect (areas[index].nearest(tag.knot) - tag.knot).length() < 1.0
    }
  }
}

test "the magic square's nine totals are clear of its prints and pencil marks" with test_tabs {
  set_time_limit(5m)
  tab = open_sheet(12)
  for _ in 0..3 {
    follow_the_hints(tab)
    tab.press("t")
    tab.press("f")
  }

  follow_the_hints(tab)
  expect page.tags(tab).join(", ")
    == "A 2/2, B 0/7, C 0/6, D 9/9, E 5/5, F 1/1, G 4/4, H 3/3, I 8/8"
  expect_shown_in_place(tab, book.puzzles[11].sheet)
  tab.resize(360, 740)
  expect tab.bounding_boxes(css(".tag")).all(tag => tag.height >= 12.9)
}

test "the widest tags keep clear too, on a hatched box and on one that's over" with test_tabs {
  set_time_limit(5m)
  number = each(7, 10, 11)
  tab = open_sheet(number)
  if number == 11 {
    tab.type("Tumble", "8")
    for key in ["t", "f", "t", "f"] { tab.press(key) }
    expect page.tags(tab).has("C 22/12")
  }

  expect_shown_in_place(tab, book.puzzles[number - 1].sheet)
}
