import ./setter

test "each candidate really adds the pips that it says, and no box could be spoiled by it alone" {
  set_time_limit(2m)
  sheet = setter.numbered(each(1..=40)).sheet
  for candidate in on(sheet) {
    prints = ink.prints_of(candidate.throw)
    expect candidate.pips == sheet.boxes.map(box => box.total(prints))
    expect candidate.pips.sum() > 0 and sheet.verdict(prints) != :spoiled
  }
}

// Then whatever is missing can be made up a face at a time, so a search can't get stuck.
fn expect_each_face_alone_in_each_box(sheet: Sheet) {
  found = on(sheet).map(candidate => candidate.pips)
  for index, box in sheet.boxes {
    for face in 1..=min(6, box.target) {
      expect found.has(List.filled_by(sheet.boxes.size, at => if at == index { face } else { 0 }))
    }
  }
}

test "on sheets 1 to 40, any face that a box has room for can go in that box alone" {
  expect_each_face_alone_in_each_box(setter.numbered(each(1..=40)).sheet)
}

test "so it can in each cell that the setter chooses from, even with all the others ruled" {
  set_time_limit(2m)
  cells = setter.cells().map(cell => Box { ..cell, target: 6 })
  expect_each_face_alone_in_each_box(Sheet.of(cells) else panic("the cells overlap"))
}

test "a print that's next to a line isn't relied on, on either side of it" {
  roll = Roll { throw: Throw {}, slaps: [rolls.Slap { side: :top, center: Spot { x: 0, y: 250 } }] }
  (left, hits) = each((-2, some(1)), (-1, none), (2, none), (3, some(0)))
  sheet =
    Sheet.of([Box { left, right: 100, near: 200, far: 300, target: 6 }]) else panic("it's one")
  expect hits_of(sheet, roll, 0)?.size == hits
}
