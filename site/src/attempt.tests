import ./sheet { Box }

// The usual set-up prints 5, 1, 2 and 6 up the middle, and this box holds the first two.
fn attempt_at(target: Int) -> Attempt {
  box = Box { left: -100, right: 100, near: 170, far: 370, target }
  Attempt(Sheet.of([box]) else panic("one box can't overlap"))
}

fn total(attempt: Attempt) -> Int { attempt.sheet.boxes[0].total(attempt.prints()) }

test "a later throw adds the missing pips, and a solved sheet takes no more" {
  var attempt = attempt_at(12)
  expect attempt.release(SetUp {})
  expect total(attempt) == 6 and attempt.verdict() == :unfinished
  expect attempt.release(SetUp {})
  expect total(attempt) == 12 and attempt.verdict() == :solved
  expect attempt.trails[0] == attempt.trails[1]
  expect not attempt.release(SetUp {})
}

test "a spoiled sheet takes no more until a throw is taken back" {
  var attempt = attempt_at(8)
  expect attempt.take_back() is none and attempt.is_unaided
  expect attempt.release(SetUp {}) and attempt.release(SetUp { throw: Throw { place: 1 } })
  expect attempt.verdict() == :spoiled and not attempt.release(SetUp {})
  expect attempt.take_back()?.set_up.throw == Throw { place: 1 }
  expect total(attempt) == 6 and attempt.release(SetUp { throw: Throw { place: 40 } })
}

test "the last throw's prints appear one at a time" {
  var attempt = attempt_at(20)
  expect attempt.prints_until(0).is_empty()
  expect attempt.release(SetUp {}) and attempt.release(SetUp {})
  second_slap = attempt.trails[1].prints[1].frame
  expect attempt.prints_until(0).size == 4
  expect attempt.prints_until(second_slap - 1).size == 5
  expect attempt.prints_until(second_slap).size == 6
}

test "stars are for solving, for par and for doing it unaided" {
  var attempt = attempt_at(12)
  expect attempt.release(SetUp {}) and attempt.stars(2) == 0
  expect attempt.release(SetUp {}) and attempt.stars(2) == 3 and attempt.stars(1) == 2
  expect attempt.take_back() is not none
  expect attempt.release(SetUp {}) and attempt.stars(2) == 2 and attempt.stars(1) == 1
}

test "an attempt is resumed with its throws in order, up to the one that settled the sheet" {
  sheet = attempt_at(12).sheet
  is_unaided = each(true, false)
  (miss, hit) = (Throw { place: 40 }, Throw {})
  resumed = Attempt.resumed(sheet, source.by_hand([miss, hit, hit, miss]), is_unaided)
  expect resumed.throws() == [miss, hit, hit] and total(resumed) == 12
  expect resumed.is_unaided == is_unaided
  expect Attempt.resumed(sheet, [], is_unaided).verdict() == :unfinished
}

test "a throw keeps its source when it's resumed and taken back" {
  miss = SetUp { throw: Throw { place: 40 }, source: :player }
  hinted = SetUp { throw: Throw {}, source: :hint(Throw {}) }
  var attempt = Attempt.resumed(attempt_at(12).sheet, [miss, hinted], false)
  expect attempt.set_ups() == [miss, hinted]
  expect attempt.take_back()?.set_up == hinted and attempt.set_ups() == [miss]
}
