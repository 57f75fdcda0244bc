// The sheets that follow the book's. Each is made by throwing the die, and then ruling boxes around
// some of its prints, so there's always a way to solve it.
import random { Rng }
import ./attempt { Attempt }
import ./book
import ./die { Grip, Turn }
import ./ink { Print }
import ./puzzle { Puzzle }
import ./sheet { Box }
import ./source { by_hand }
import ./throw { Dial, Throw }

pub type SheetNumber = Int where it >= 1

// A number always gives the same sheet, which saved games rely on. released.tests holds it to that.
pub fn numbered(number: SheetNumber) -> Puzzle {
  if number <= book.puzzles.size { book.puzzles[number - 1] } else { invent(number) }
}

const moods: List<Text> = [
  "Quiet", "Crooked", "Midnight", "Stubborn", "Paper", "Indigo", "Wandering",
]

const places: List<Text> = [
  "harbor", "orchard", "arcade", "terraces", "market", "attic", "quarry", "islands",
]

fn invent(number: Int) -> Puzzle {
  claim 2 <= result.par() <= 3
  claim any box in result.sheet.boxes { box.target > 0 }
  claim Attempt.resumed(result.sheet, by_hand(result.solution), true).stars(result.par()) == 3

  var rng = random.new(number)
  solution = List.filled_by(2 + rng.below(2), _ => useful_throw(edit rng))
  prints = solution.flat_map(ink.prints_of)

  var chosen = List<Box>()
  prove every throw in solution { cells_reached(ink.prints_of(throw)).size >= 2 }
  for at, throw in solution {
    invariant at == 0 or any cell in chosen { cell.pips_in(prints) > 0 }

    picked = rng.sample(cells_reached(ink.prints_of(throw)), 2)
    prove picked[0].pips_in(ink.prints_of(throw)) > 0
    proof counts_among(picked[0], solution, at)
    for index, cell in picked {
      invariant index == 0 or chosen.has(picked[0])

      if not chosen.has(cell) { chosen.push(cell) }
    }
  }

  chosen.extend(rng.sample(cells().filter(cell => cell.total(prints) == 0), 2))
  prove any cell in chosen { cell.pips_in(prints) > 0 }
  chosen.sort_by(cell => (-cell.far, cell.left))
  prove any cell in chosen { cell.pips_in(prints) > 0 }
  Puzzle(
    "{moods[number % moods.size]} {places[number % places.size]}",
    "The die set this sheet itself, in {solution.size} throws. Can you match it?",
    chosen.map(cell => Box { ..cell, target: cell.total(prints) }),
    solution,
  )
}

proof fn counts_among(box: Box, throws: [Throw], at: Int) {
  require 0 <= at < throws.size

  claim box.pips_in(ink.prints_of(throws[at])) <= box.pips_in(throws.flat_map(ink.prints_of))

  flat_map_join(throws[..at] + [throws[at]], throws[at + 1..], ink.prints_of)
  flat_map_join(throws[..at], [throws[at]], ink.prints_of)
}

// The grid that boxes are chosen from.
pub fn cells() -> List<Box> {
  var grid = List<Box>()
  for near in 200..1000 by 200 {
    for left in -500..500 by 200 {
      grid.push(Box { left, right: left + 200, near, far: near + 200, target: 0 })
    }
  }

  grid
}

fn cells_reached(prints: [Print]) -> List<Box> { cells().filter(cell => cell.total(prints) > 0) }

// Most throws are useful, so this takes only a few tries.
fn useful_throw(edit rng: Rng) -> Throw {
  claim cells_reached(ink.prints_of(result)).size >= 2

  loop {
    throw = any_throw(edit rng)
    if cells_reached(ink.prints_of(throw)).size >= 2 { return throw }
  }
}

fn any_throw(edit rng: Rng) -> Throw {
  var throw = Throw {}
  for _ in 0..6 {
    throw.grip = throw.grip.turned(Turn.all[rng.below(Turn.all.size)])
  }

  throw.set(:place, between(edit rng, -45, 45))
  throw.set(:aim, between(edit rng, -25, 25))
  throw.set(:speed, between(edit rng, 8, 36))
  throw.set(:tumble, between(edit rng, 6, 16))
  throw.set(:twist, between(edit rng, -6, 6))
  throw
}

// Stet promises the same numbers from `below` in every release, but not from its own `between`.
fn between(edit rng: Rng, low: Int, high: Int) -> Int { low + rng.below(high - low + 1) }
