import random
import ./attempt { Attempt }
import ./die { Turn }
import ./setter { SheetNumber }
import ./sheet { Box }
import ./throw { Dial }

// Plays the hints to the end, holding each to its word, and returns how many throws that took.
fn follow(puzzle: Puzzle, own: [Throw]) -> Int {
  var attempt = Attempt.resumed(puzzle.sheet, source.by_hand(own), true), counts = List<Int>()
  while attempt.verdict() == :unfinished {
    missing = puzzle.sheet.missing(attempt.prints())
    hint = find(puzzle, missing) else panic("the hints ran out")
    expect (find_quickly(puzzle, missing) else hint) == hint
    expect hint.pips == puzzle.sheet.boxes.map(box => box.total(ink.prints_of(hint.throw)))
    expect hint.pips.sum() > 0 and attempt.release(SetUp { throw: hint.throw })
    counts.push(hint.count)
  }

  expect attempt.verdict() == :solved
  expect counts == List.filled_by(counts.size, made => counts.size - made)
  counts.size
}

// Draws throws from all over the dials, and keeps those that score and leave the sheet unfinished.
fn scoring_throws(sheet: Sheet, seed: Int, wanted: Int) -> List<Throw> {
  var rng = random.new(seed), throw = Throw {}, found = List<Throw>()
  while found.size < wanted {
    for dial in Dial.all {
      throw.set(dial, dial.low + rng.below(dial.high - dial.low + 1))
    }

    for _ in 0..6 { throw.grip = throw.grip.turned(Turn.all[rng.below(6)]) }
    prints = ink.prints_of(throw)
    if sheet.verdict(prints) == :unfinished and sheet.totals(prints).sum() > 0 { found.push(throw) }
  }

  found
}

test "the hints solve a clean sheet in par, with no search" {
  set_time_limit(2m)
  puzzle = setter.numbered(each(1..=40))
  expect follow(puzzle, []) == puzzle.par()
  expect find_quickly(puzzle, puzzle.sheet.missing([]))?.throw == puzzle.solution[0]
}

// A plain model of the rule: where some of the setter's throws would finish the sheet, the hint is
// the first of them. Of two such sets, the one that does without the setter's later throws is used.
fn first_of_setters_throws(puzzle: Puzzle, prints: [Print]) -> Throw? {
  trails = puzzle.solution.map(ink.prints_of)
  for choice in 1..(1 << trails.size) {
    chosen = List.filled_by(trails.size, i => i).filter(i => (choice >> i) & 1 == 1)
    if puzzle.sheet.verdict(prints + chosen.flat_map(i => trails[i])) == :solved {
      return puzzle.solution[chosen[0]]
    }
  }

  none
}

test "wherever the setter's throws would finish, the hint is the first of them" {
  set_time_limit(2m)
  puzzle = setter.numbered(each(1..=40))
  for made in 0..(1 << puzzle.par()) - 1 {
    throws = List.filled_by(puzzle.par(), i => i).filter(i => (made >> i) & 1 == 1)
    prints = throws.flat_map(i => ink.prints_of(puzzle.solution[i]))
    expect find(puzzle, puzzle.sheet.missing(prints))?.throw
      == first_of_setters_throws(puzzle, prints)
  }
}

test "following the hints solves a sheet in par, whichever of the setter's throws came first" {
  set_time_limit(2m)
  puzzle = setter.numbered(each(1..=20))
  for throw in puzzle.solution { expect follow(puzzle, [throw]) == puzzle.par() - 1 }
}

test "a hint follows a throw of the player's own that had the same effect as the setter's" {
  puzzle = setter.numbered(4)
  own = Throw { ..puzzle.solution[0], place: -25 }
  expect find(puzzle, puzzle.sheet.missing(ink.prints_of(own)))?.throw == puzzle.solution[1]
}

test "after any throw, the setter's hints lead all the way or aren't offered" (own: Throw) {
  set_time_limit(2m)
  puzzle = setter.numbered(each(4, 9, 12))
  var attempt = Attempt.resumed(puzzle.sheet, [SetUp { throw: own }], true)
  if first_of_setters_throws(puzzle, attempt.prints()) is none { return }
  while attempt.verdict() == :unfinished {
    expect attempt.trails.size <= puzzle.par()
    hint = find_quickly(puzzle, puzzle.sheet.missing(attempt.prints()))
    expect attempt.release(SetUp { throw: hint?.throw else panic("the hints ran out") })
  }

  expect attempt.verdict() == :solved
}

test "on each of sheets 1 to 40, nine ways in ten take at most par plus one, after a scoring throw" {
  set_time_limit(5m)
  number = each(1..=40)
  puzzle = setter.numbered(number)
  (solution, choices) = (solution_of(puzzle), candidates.on(puzzle.sheet))
  ways = scoring_throws(puzzle.sheet, number, 20).map(own => {
    missing = puzzle.sheet.missing(ink.prints_of(own))
    way.by_search(puzzle.sheet, solution, choices, missing) else panic("there's no way")
  })

  expect ways.count(trails => trails.size <= puzzle.par() + 1) >= 18
}

test "a way is as short as a hop can make it" {
  expect find(setter.numbered(4), [7])?.count == 1
  expect find(setter.numbered(7), [0, 1, 1, 6])?.count == 2
}

test "the hints go all the way after a scoring throw, on any sheet" (number: SheetNumber) {
  set_time_limit(5m)
  puzzle = setter.numbered(number)
  expect follow(puzzle, scoring_throws(puzzle.sheet, number, 1)) > 0
}

type EarlySheet = Int where 1 <= it <= 40

test "they go all the way after several throws" (number: EarlySheet, own: [Throw; 4]) {
  set_time_limit(5m)
  puzzle = setter.numbered(number)
  var attempt = Attempt(puzzle.sheet)
  for throw in own {
    if attempt.release(SetUp { throw }) and attempt.verdict() != :unfinished {
      _ = attempt.take_back()
    }
  }

  expect follow(puzzle, attempt.throws()) > 0
}

test "the count falls even if one of the setter's throws adds the same as two others" {
  book = setter.numbered(3)
  boxes = [Box { left: -100, right: 100, near: 0, far: 150, target: 8 }]
  dropped = Throw { speed: 10, tumble: 0 }
  solution = [6, 4, 3].map(top => Throw {
    ..dropped,
    grip: die.Grip.showing(top, 2) else panic("they're neighbors"),
  })

  // These print 1, 3 and 4. After the 1 and the 3, the hints have the 1 and the 3 again for the 4.
  expect follow(Puzzle(book.name, book.advice, boxes, solution), []) == 4
}

test "there's no hint on a sheet that's solved or spoiled, or has a box out of reach" {
  expect find(setter.numbered(4), [each(0, -5)]) is none
  speck = Box { left: 599, right: 600, near: 1099, far: 1100, target: 1 }
  expect find(Puzzle("Speck", "", [speck], []), [1]) is none
}
