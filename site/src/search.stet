// Looks for a short run of candidates that adds just what each box is missing. It's limited by a
// count and never by the clock, so every machine gets the same answer.
import ./candidates { Candidate }
import ./throw { Throw }

// How many runs of each length are taken further.
const breadth = 30

// A run so far: the throw that it began with, and what it leaves missing.
data Run { first: Throw?, missing: List<Int> }

// Returns the first throw of the shortest run that it finds.
pub fn first_throw(all: [Candidate], missing: [Int]) -> Throw? {
  usable = all.filter(candidate => fits(candidate, missing))
  if usable.first_where(candidate => candidate.pips == missing) is some(last) { return last.throw }

  endings = Set.of(usable.map(candidate => candidate.pips))
  var runs: List<Run> = [Run { first: none, missing }]
  while not runs.is_empty() {
    var longer = Map<List<Int>, Throw>()
    for run in runs {
      for candidate in usable {
        if not fits(candidate, run.missing) { continue }
        first = run.first else candidate.throw
        rest = List.filled_by(missing.size, index => run.missing[index] - candidate.pips[index])
        if endings.has(rest) { return first }
        if not longer.has(rest) { longer[rest] = first }
      }
    }

    runs = longer.map((rest, first) => Run { first, missing: rest }).sorted_by(work_left)
    runs.truncate(breadth)
  }

  none
}

fn fits(candidate: Candidate, missing: [Int]) -> Bool {
  for index, pips in candidate.pips {
    if pips > missing[index] { return false }
  }

  true
}

// Having to reach a box at all is counted as being as hard as adding a face to it.
fn work_left(run: Run) -> Int {
  run.missing.sum(pips => if pips == 0 { 0 } else { 6 + pips })
}
