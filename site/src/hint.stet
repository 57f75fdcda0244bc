// What a hint tells the player: the first throw of a way to finish, and how long that way is.
import ./attempt { Attempt, Trail }
import ./candidates
import ./puzzle { Puzzle }
import ./sheet { Sheet }
import ./throw { Throw }
import ./way

// The pips are what the throw adds to each box, and the count includes it.
pub data Hint { throw: Throw, pips: List<Int>, count: Int }

// This takes long enough to be felt, so the page leaves it to a worker.
pub fn find(puzzle: Puzzle, missing: [Int]) -> Hint? {
  sheet = puzzle.sheet
  first_of(sheet, try way.by_search(sheet, solution_of(puzzle), candidates.on(sheet), missing))
}

// Gives the same hint with no search, but only where the setter's throws would finish the sheet.
pub fn find_quickly(puzzle: Puzzle, missing: [Int]) -> Hint? {
  first_of(puzzle.sheet, try way.by_setter(puzzle.sheet, solution_of(puzzle), missing))
}

fn solution_of(puzzle: Puzzle) -> List<Trail> { puzzle.solution.map(throw => Trail(throw)) }

fn first_of(sheet: Sheet, trails: [Trail]) -> Hint? {
  first = try trails.first()
  Hint { throw: first.throw, pips: sheet.totals(first.prints), count: trails.size }
}
