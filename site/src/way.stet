// A way to finish a sheet is a list of throws that adds just what each box is missing.
//
// Each throw is chosen afresh, from nothing but what's then missing. So the way that's found after
// its first throw is always the rest of it, and nothing has to be saved for the count to fall.
import ./attempt { Trail }
import ./candidates { Candidate }
import ./search
import ./sheet { Sheet }
import ./source { SetUp }

// Whether these throws add to every box just what's missing.
pub spec fn would_solve(sheet: Sheet, missing: [Int], trails: [Trail]) -> Bool {
  missing.size == sheet.boxes.size and every index, box in sheet.boxes {
    trails.sum(trail => box.pips_in(trail.prints)) == missing[index]
  }
}

pub spec fn scores(sheet: Sheet, trail: Trail) -> Bool {
  any box in sheet.boxes { box.pips_in(trail.prints) > 0 }
}

// What's still missing after a throw. It's none if the throw adds nothing, or too much to any box.
pub fn left_after(sheet: Sheet, missing: [Int], trail: Trail) -> List<Int>? {
  require missing.size == sheet.boxes.size

  spec fits = every index, box in sheet.boxes { box.pips_in(trail.prints) <= missing[index] }
  claim (result is not none) == (scores(sheet, trail) and fits)
  claim if result is some(rest) {
    rest.size == missing.size and every index, box in sheet.boxes {
      rest[index] == missing[index] - box.pips_in(trail.prints)
    }
  }

  added = sheet.totals(trail.prints)
  rest = List.filled_by(added.size, index => missing[index] - added[index])
  if added.all(pips => pips == 0) or rest.any(pips => pips < 0) { none } else { rest }
}

// Each bit of a choice says whether one of the setter's throws is in it.
spec fn set_bits(choice: Int, count: Int) -> [Int] {
  range_list(0, count).filter(i => (choice >> i) & 1 == 1)
}

pub spec fn throws_in(solution: [Trail], choice: Int) -> [Trail] {
  set_bits(choice, solution.size).map(i => solution[i])
}

fn chosen_by(choice: Int, count: Size) -> List<Int> {
  claim result == set_bits(choice, count)

  var chosen = List<Int>()
  for i in 0..count {
    if (choice >> i) & 1 == 1 { chosen.push(i) }
  }

  chosen
}

fn adds_up(sheet: Sheet, missing: [Int], trails: [Trail]) -> Bool {
  claim result == would_solve(sheet, missing, trails)

  prints = trails.flat_map(trail => trail.prints)
  prove every box in sheet.boxes {
    box.pips_in(prints) == trails.sum(trail => box.pips_in(trail.prints))
  }

  sheet.totals(prints) == missing
}

// Whether some of the setter's throws, each made once, add just what's missing.
pub spec fn setter_would_solve(sheet: Sheet, solution: [Trail], missing: [Int]) -> Bool {
  any choice in 1..(1 << solution.size) { would_solve(sheet, missing, throws_in(solution, choice)) }
}

pub spec fn is_first_to_solve(
  sheet: Sheet,
  solution: [Trail],
  missing: [Int],
  choice: Int,
) -> Bool {
  would_solve(sheet, missing, throws_in(solution, choice)) and every earlier in 1..choice {
    not would_solve(sheet, missing, throws_in(solution, earlier))
  }
}

fn first_choice(sheet: Sheet, solution: [Trail], missing: [Int]) -> Int? {
  claim (result is not none) == setter_would_solve(sheet, solution, missing)
  claim if result is some(choice) {
    solution.size < 63
      and 1 <= choice < (1 << solution.size)
      and is_first_to_solve(sheet, solution, missing, choice)
  }

  for choice in 1..(1 << solution.size) {
    invariant every earlier in 1..choice {
      not would_solve(sheet, missing, throws_in(solution, earlier))
    }

    if adds_up(sheet, missing, chosen_by(choice, solution.size).map(i => solution[i])) {
      return choice
    }
  }

  none
}

proof fn clears_one_bit(choice: Int, first: Int, i: Int) {
  require 0 <= choice < (1 << 62) and 0 <= first < 62 and 0 <= i < 62 and (choice >> first) & 1 == 1

  claim 0 <= choice ^ (1 << first) < choice
  claim (((choice ^ (1 << first)) >> i) & 1 == 1) == ((choice >> i) & 1 == 1 and i != first)
}

proof fn drops_first_bit(choice: Int, first: Int, count: Int) {
  require 0 <= choice < (1 << 62)
    and 0 <= first < 62
    and 0 <= count < 63
    and (choice >> first) & 1 == 1
  require every i in 0..first { (choice >> i) & 1 != 1 }

  claim set_bits(choice, count)
    == (if count > first { [first] } else { [] }) + set_bits(choice ^ (1 << first), count)

  if count > 0 {
    drops_first_bit(choice, first, count - 1)
    clears_one_bit(choice, first, count - 1)
  }
}

// A choice without its first throw is an earlier choice.
proof fn rest_is_a_choice(solution: [Trail], choice: Int) {
  require solution.size < 63
    and 1 <= choice < (1 << solution.size)
    and throws_in(solution, choice).size > 0

  claim any rest in 0..choice {
    throws_in(solution, rest) == throws_in(solution, choice)[1..]
  }

  spec first = set_bits(choice, solution.size)[0]
  clears_one_bit(choice, first, 0)
  drops_first_bit(choice, first, solution.size)
  prove throws_in(solution, choice ^ (1 << first)) == throws_in(solution, choice)[1..]
}

// The first throw of a choice that would solve the sheet leaves what another choice would solve.
proof fn rest_would_solve(
  sheet: Sheet,
  solution: [Trail],
  missing: [Int],
  choice: Int,
  rest: [Int],
) {
  require solution.size < 63 and 1 <= choice < (1 << solution.size)
  require throws_in(solution, choice).size > 0
    and would_solve(sheet, missing, throws_in(solution, choice))
  require rest.size == missing.size and every index, box in sheet.boxes {
    rest[index] == missing[index] - box.pips_in(throws_in(solution, choice)[0].prints)
  }

  claim rest.all(pips => pips == 0)
    or any earlier in 1..choice { would_solve(sheet, rest, throws_in(solution, earlier)) }

  rest_is_a_choice(solution, choice)
  prove throws_in(solution, 0).size == 0
}

// If it added nothing, an earlier choice would have done.
proof fn first_is_good(sheet: Sheet, solution: [Trail], missing: [Int], choice: Int) {
  require solution.size < 63
    and 1 <= choice < (1 << solution.size)
    and not missing.all(pips => pips == 0)
  require throws_in(solution, choice).size > 0
    and is_first_to_solve(sheet, solution, missing, choice)

  spec first = throws_in(solution, choice)[0]
  claim scores(sheet, first)
  claim every index, box in sheet.boxes { box.pips_in(first.prints) <= missing[index] }

  if not scores(sheet, first) { rest_would_solve(sheet, solution, missing, choice, missing) }
}

// The way that keeps to the setter's throws, if there is one. This is quick.
pub fn by_setter(sheet: Sheet, solution: [Trail], missing: [Int]) -> List<Trail>? {
  require missing.size == sheet.boxes.size

  claim (result is not none)
    == (missing.all(pips => pips == 0) or setter_would_solve(sheet, solution, missing))
  claim if result is some(way) {
    would_solve(sheet, missing, way) and way.all(trail => scores(sheet, trail))
  }

  claim if result is some(way) and way.size > 0 {
    any choice in 1..(1 << solution.size) {
      is_first_to_solve(sheet, solution, missing, choice)
        and throws_in(solution, choice).first() == way[0]
    }
  }

  claim if result is some(way) and way.size > 0 {
    left_after(sheet, missing, way[0]) is some(rest)
      and by_setter(sheet, solution, rest) is some(later)
      and later == way[1..]
  }

  if missing.all(pips => pips == 0) { return [] }
  choice = try first_choice(sheet, solution, missing)
  next = solution[chosen_by(choice, solution.size)[0]]
  prove throws_in(solution, choice).first() == next
  proof first_is_good(sheet, solution, missing, choice)
  rest = try left_after(sheet, missing, next)
  proof rest_would_solve(sheet, solution, missing, choice, rest)
  [next] + try by_setter(sheet, solution, rest)
}

// The search only proposes each throw. The physics decides what it adds.
pub fn by_search(
  sheet: Sheet,
  solution: [Trail],
  choices: [Candidate],
  missing: [Int],
) -> List<Trail>? {
  require missing.size == sheet.boxes.size

  claim if result is some(way) {
    would_solve(sheet, missing, way) and way.all(trail => scores(sheet, trail))
  }

  claim if result is some(way) and by_setter(sheet, solution, missing) is none {
    way.size > 0
      and left_after(sheet, missing, way[0]) is some(rest)
      and by_search(sheet, solution, choices, rest) is some(later)
      and later == way[1..]
  }

  claim if by_setter(sheet, solution, missing) is some(way) { result == way }

  if by_setter(sheet, solution, missing) is some(way) { return way }
  next = Trail(SetUp { throw: try search.first_throw(choices, missing) })
  [next] + try by_search(sheet, solution, choices, try left_after(sheet, missing, next))
}
