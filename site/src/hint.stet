// What a hint tells the player: the first throw of a way to finish, and how long that way is.
import ./attempt { Trail }
import ./candidates
import ./ink { Print }
import ./puzzle { Puzzle }
import ./sheet { Sheet }
import ./source { SetUp }
import ./throw { Throw }
import ./way

// The pips are what the throw adds to each box, and the count includes it.
pub data Hint { throw: Throw, pips: List<Int>, count: Int }

// This may have to search, which takes long enough to be felt.
pub fn find(puzzle: Puzzle, missing: [Int]) -> Hint? {
  require missing.size == puzzle.sheet.boxes.size

  // The throw really adds the pips that are said, and they aren't all 0.
  claim if result is some(hint) {
    hint.pips.size == missing.size
      and hint.pips.any(pips => pips > 0)
      and every index, box in puzzle.sheet.boxes {
        hint.pips[index] == box.pips_in(ink.prints_of(hint.throw))
      }
  }

  sheet = puzzle.sheet
  first_of(sheet, try way.by_search(sheet, solution_of(puzzle), candidates.on(sheet), missing))
}

// Following a hint, by any throw that adds the same pips, never spoils the sheet. It solves it if
// the count was 1, and otherwise there's a next hint, whose count is one lower.
pub proof fn following_counts_down(puzzle: Puzzle, before: [Print], hint: Hint, after: [Print]) {
  spec sheet = puzzle.sheet

  require sheet.missing(before) returns _ and sheet.missing(after) returns _
  require find(puzzle, sheet.missing(before)) == hint
  require hint.pips.size == sheet.boxes.size and every index, box in sheet.boxes {
    box.pips_in(after) == box.pips_in(before) + hint.pips[index]
  }

  claim hint.count >= 1
  claim if sheet.verdict(after) returns verdict {
    verdict == if hint.count == 1 { :solved } else { :unfinished }
  }

  claim if hint.count > 1 and find(puzzle, sheet.missing(after)) returns next {
    next?.count == hint.count - 1
  }

  spec solution = solution_of(puzzle)
  spec choices = candidates.on(sheet)
  spec missing = sheet.missing(before)
  if way.by_search(sheet, solution, choices, missing) is some(trails) {
    prove trails.size == hint.count
      and every index, box in sheet.boxes { hint.pips[index] == box.pips_in(trails[0].prints) }

    if way.left_after(sheet, missing, trails[0]) is some(rest) {
      prove rest == sheet.missing(after)
      prove way.would_solve(sheet, rest, trails[1..])

      // If the way has a second throw, that scores, so the sheet isn't solved yet.
      prove if trails.size > 1 { way.scores(sheet, trails[1]) }
      prove if trails.size > 1 {
        every index, box in sheet.boxes { box.pips_in(trails[1].prints) <= rest[index] }
      }

      prove if trails.size > 1 {
        any box in sheet.boxes { box.pips_in(after) < box.target }
      }
    }
  }
}

// Gives a hint with no search, just where the setter's throws would finish the sheet.
pub fn find_quickly(puzzle: Puzzle, missing: [Int]) -> Hint? {
  require missing.size == puzzle.sheet.boxes.size

  spec solution = solution_of(puzzle)
  claim (result is not none)
    == (missing.any(pips => pips != 0) and way.setter_would_solve(puzzle.sheet, solution, missing))
  claim if result is some(hint) {
    any choice in 1..(1 << solution.size) {
      way.is_first_to_solve(puzzle.sheet, solution, missing, choice)
        and way.throws_in(solution, choice).first()?.set_up.throw == hint.throw
    }
  }

  // It's the very hint that the search would give.
  claim if result is not none and find(puzzle, missing) returns found { found == result }

  first_of(puzzle.sheet, try way.by_setter(puzzle.sheet, solution_of(puzzle), missing))
}

fn solution_of(puzzle: Puzzle) -> List<Trail> {
  claim result.map(trail => trail.set_up.throw) == puzzle.solution

  puzzle.solution.map(throw => Trail(SetUp { throw }))
}

fn first_of(sheet: Sheet, trails: [Trail]) -> Hint? {
  first = try trails.first()
  Hint { throw: first.set_up.throw, pips: sheet.totals(first.prints), count: trails.size }
}
