// Players' browsers hold throws and stars under each sheet's number, and nothing else. So what a
// number and a throw stood for when they were saved is written out here. If one of these tests
// fails, the change alters saved games: undo it, or give those games a way forward.
import codec
import sha256
import test_tabs
import ./ink
import ./helpers/page { awards, heading, open_game, set_up, tags }
import ./puzzle { Puzzle }
import ./setter { SheetNumber }
import ./throw { Throw }

fn fingerprint(lines: [Text]) -> Text { codec.hex(sha256.sha256(lines.join("\n"))[..8]) }

fn layout(puzzle: Puzzle) -> List<Text> {
  boxes = puzzle.sheet.boxes.map(box => {
    "{box.target} in {box.left}..{box.right} by {box.near}..{box.far}"
  })

  ["par {puzzle.par()}"] + boxes
}

fn fingerprint_of_sheets(first: SheetNumber, last: SheetNumber) -> Text {
  var lines = List<Text>()
  for number in first..=last { lines.append(layout(setter.numbered(number))) }
  fingerprint(lines)
}

fn trail(throw: Throw) -> Text {
  ink.prints_of(throw).map(print => "{print.face} at {print.center.x},{print.center.y}").join("; ")
}

test "the first endless sheet is as it was released" {
  expect layout(setter.numbered(13)) == [
    "par 2",
    "1 in 100..300 by 800..1000",
    "6 in -500..-300 by 600..800",
    "0 in -100..100 by 600..800",
    "13 in 100..300 by 600..800",
    "5 in -500..-300 by 400..600",
    "0 in 300..500 by 400..600",
  ]
}

test fingerprint_of_sheets {
  1, 12                => "89beb8e81ac9d1ec"
  13, 200              => "a9ba5779916e72f8"
  1_000_000, 1_000_009 => "bc3aca1c75589b0b"
  9_223_372_036_854_775_797, 9_223_372_036_854_775_806 => "d4ba4e302007c50d"
}

test "a throw prints what it did when it was released" {
  expect trail(Throw {}) == "5 at 0,223; 1 at 0,323; 2 at 0,422; 6 at 0,522"
}

test "so do throws from all over the dials" {
  var trails = List<Text>(), throw = Throw {}
  for step in 0..1000 {
    // Each stride shares no factor with its dial's length, so every setting comes up.
    throw.set(:place, step * 37 % 101 - 50)
    throw.set(:aim, step * 29 % 91 - 45)
    throw.set(:speed, step * 7 % 40 + 1)
    throw.set(:tumble, step * 11 % 41 - 20)
    throw.set(:twist, (step * 17 + step / 41) % 41 - 20)
    trails.push(trail(throw))
  }

  expect fingerprint(trails) == "1ccb16d192793ba5"
}

test "a game that the first release saved on an endless sheet still solves it" with test_tabs {
  tab = open_game()
  throws = [
    `{"grip":{"top":6,"near":5,"right":3},"place":6,"aim":5,"speed":20,"tumble":12,"twist":0}`,
    `{"grip":{"top":2,"near":3,"right":1},"place":-23,"aim":-19,"speed":23,"tumble":13,"twist":3}`,
  ]

  record = `{"throws":[` + throws.join(",") + `],"is_unaided":true,"best":3}`
  tab.store(:local, "progress", `{"number":13,"records":[[13,` + record + `]]}`)
  tab.reload()
  expect heading(tab) == ["13. Wandering attic", "2 throws · par 2"]
  expect tags(tab) == ["A 1/1", "B 6/6", "C keep clean", "D 13/13", "E 5/5", "F keep clean"]
}

test "a game that was saved with who set up each throw opens as it was left" with test_tabs {
  tab = open_game()
  own = `{"grip":{"top":1,"near":3,"right":5},"place":-21,"aim":0,"speed":16,"tumble":8,"twist":0}`
  hinted =
    `{"grip":{"top":1,"near":2,"right":3},"place":-10,"aim":0,"speed":25,"tumble":20,"twist":-5}`
  source = `{"hint":` + hinted + `}`
  throws = `"throws":[` + own + `,` + hinted + `],"sources":["player",` + source + `]`
  record = `{` + throws + `,"is_unaided":false,"best":2,"moves":2}`
  kept = `{"throw":` + hinted + `,"source":` + source + `,"is_unaided":false}`
  tab.store(:local, "progress", `{"number":4,"records":[[4,` + record + `]]}`)
  tab.store(:local, "set-ups", `{"kept":[[4,` + kept + `]]}`)
  tab.reload()
  expect tags(tab) == ["A 17/17"] and awards(tab).size == 2
  tab.click("Start over")
  expect set_up(tab)
    == "1 on top, 3 facing you, 5 on the right: 21 left, straight, 16, 8 forward, none"
}
