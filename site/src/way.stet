// A way to finish a sheet is a list of throws that adds just what each box is missing.
//
// Each throw is chosen afresh, from nothing but what's then missing. So the way that's found after
// its first throw is always the rest of it, and nothing has to be saved for the count to fall.
import ./attempt { Trail }
import ./candidates { Candidate }
import ./search
import ./sheet { Sheet }

// What's still missing after a throw. It's none if the throw adds nothing, or too much to any box.
fn left_after(sheet: Sheet, missing: [Int], trail: Trail) -> List<Int>? {
  added = sheet.totals(trail.prints)
  rest = List.filled_by(added.size, index => missing[index] - added[index])
  if added.all(pips => pips == 0) or rest.any(pips => pips < 0) { none } else { rest }
}

fn chosen_by(choice: Int, count: Size) -> List<Int> {
  var chosen = List<Int>()
  for i in 0..count {
    if (choice >> i) & 1 == 1 { chosen.push(i) }
  }

  chosen
}

// Finds some of the setter's throws that add just what's missing, and returns the first.
fn setters_next(sheet: Sheet, solution: [Trail], missing: [Int]) -> Trail? {
  for choice in 1..(1 << solution.size) {
    chosen = chosen_by(choice, solution.size)
    if sheet.totals(chosen.flat_map(i => solution[i].prints)) == missing {
      return solution[chosen[0]]
    }
  }

  none
}

// The way that keeps to the setter's throws, if there is one. This is quick.
pub fn by_setter(sheet: Sheet, solution: [Trail], missing: [Int]) -> List<Trail>? {
  if missing.all(pips => pips == 0) { return [] }
  next = try setters_next(sheet, solution, missing)
  [next] + try by_setter(sheet, solution, try left_after(sheet, missing, next))
}

// The search only proposes each throw. The physics decides what it adds.
pub fn by_search(
  sheet: Sheet,
  solution: [Trail],
  choices: [Candidate],
  missing: [Int],
) -> List<Trail>? {
  if by_setter(sheet, solution, missing) is some(way) { return way }
  next = Trail(try search.first_throw(choices, missing))
  [next] + try by_search(sheet, solution, choices, try left_after(sheet, missing, next))
}
