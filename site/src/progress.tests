fn read_back(text: Str) -> Progress { Progress.read(text) else panic("it's JSON") }

test "progress reads back as it was written" (progress: Progress) {
  expect Progress.read(json.encode(progress)) == progress
  expect not is_damaged(json.encode(progress))
}

test "one damaged entry leaves every other as it was" {
  sound = Record { throws: [Throw { aim: 3 }, Throw {}], is_unaided: false, best: 2 }
  (entry, stars_left) = each(
    (`[2, {"throws": [{}, {"speed": 41}], "best": 3}]`, 3),
    (`[2, {"throws": 7, "best": 1}]`, 1),
    (`[2, {"throws": [{}], "is_unaided": "yes", "best": 2}]`, 2),
    (`[2, {"best": 4}]`, 0),
    (`[2, null]`, 0),
    (`[2]`, 0),
    (`["two", {"best": 3}]`, 0),
    (`17`, 0),
  )

  entries = ["[1, {json.encode(sound)}]", entry, "[9, {json.encode(sound)}]"]
  text = `{"number": 9, "records": [` + entries.join(", ") + `]}`
  progress = read_back(text)
  expect is_damaged(text) and progress.number == 9
  expect progress.records.get(1) == sound and progress.records.get(9) == sound
  expect (progress.records.get(2) else Record {}) == Record { best: stars_left }
}

test "a damaged sheet number opens the first sheet, and keeps the stars" {
  text = `{"number": ` + each("0", "null", "2.5") + `, "records": [[4, {"best": 2}]]}`
  progress = read_back(text)
  expect progress.number == 1 and progress.best_stars(4) == 2 and not is_damaged(text)
}

test "JSON of any other shape is no progress" {
  text = each("[]", "3", "null", `{"records": {"1": 3}}`)
  expect read_back(text) == Progress() and is_damaged(text)
}

test "two records of one sheet are damage, since one of them is lost" {
  expect is_damaged(`{"records": [[1, {"best": 3}], [1, {}]]}`)
}

test "a throw that was saved with no source is the player's, unless there may have been a hint" {
  (is_unaided, assumed) = each((true, Source.player), (false, Source.unrecorded))
  var progress = Progress()
  progress.records[4] = Record { throws: [Throw {}], is_unaided }
  attempt = progress.attempt_at(4, setter.numbered(4).sheet)
  expect attempt.set_ups() == [SetUp { throw: Throw {}, source: assumed }]
}
