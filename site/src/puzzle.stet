// A sheet to play, with the throws that its setter solved it by.
import ./ink { Print, Spot }
import ./sheet { Box, Sheet }
import ./throw { Throw }

// Words that are penciled on the paper, centered on a spot. Those that point to where the die lands
// are only true while its first print is there.
pub data Note { text: Text, at: Spot, landing: Spot? = none }

pub fn Note.is_true_of(self, forecast: [Print]) -> Bool {
  @landing is none or @landing == forecast.first()?.center
}

pub data Puzzle { name: Text, advice: Text, sheet: Sheet, solution: List<Throw>, notes: List<Note> }

pub fn Puzzle.new(
  name: Str,
  advice: Str,
  boxes: [Box],
  solution: [Throw],
  notes: [Note] = [],
) -> Puzzle {
  sheet = Sheet.of(boxes) else panic("a puzzle's boxes overlap")
  Puzzle { name, advice, sheet, solution, notes }
}

pub fn Puzzle.par(self) -> Int { @solution.size }

// Each bit of a choice says whether one of the setter's throws is in it.
spec fn set_bits(choice: Int, count: Int) -> [Int] {
  range_list(0, count).filter(i => (choice >> i) & 1 == 1)
}

spec fn Puzzle.throws_in(self, choice: Int) -> [Throw] {
  set_bits(choice, @solution.size).map(i => @solution[i])
}

fn chosen_by(choice: Int, count: Size) -> List<Int> {
  claim result == set_bits(choice, count)

  var chosen = List<Int>()
  for i in 0..count {
    if (choice >> i) & 1 == 1 { chosen.push(i) }
  }

  chosen
}

// Whether these throws add to every box just what the prints leave missing.
spec fn would_solve(sheet: Sheet, prints: [Print], throws: [Throw]) -> Bool {
  every box in sheet.boxes {
    box.pips_in(prints) + box.pips_in(throws.flat_map(ink.prints_of)) == box.target
  }
}

proof fn first_does_no_harm(sheet: Sheet, prints: [Print], throws: [Throw]) {
  require throws.size > 0 and would_solve(sheet, prints, throws)

  claim every box in sheet.boxes {
    box.pips_in(prints) + box.pips_in(ink.prints_of(throws[0])) <= box.target
  }

  prove throws == [throws[0]] + throws[1..]

  flat_map_join([throws[0]], throws[1..], ink.prints_of)
  prove throws.flat_map(ink.prints_of)
    == ink.prints_of(throws[0]) + throws[1..].flat_map(ink.prints_of)
}

// Finds some of the setter's throws that add just what these prints leave missing, and returns the
// first. So a hint still works after a throw of the player's own that had the same effect.
pub fn Puzzle.hint(self, prints: [Print]) -> Throw? {
  spec choices = 1 << @solution.size
  claim (result is none)
    == every choice in 1..choices { not would_solve(@sheet, prints, @throws_in(choice)) }
  claim if result is some(throw) {
    any choice in 1..choices {
      would_solve(@sheet, prints, @throws_in(choice)) and @throws_in(choice).has(throw)
    }
  }

  // Following a hint never takes a box over its total.
  claim if result is some(throw) {
    every box in @sheet.boxes {
      box.pips_in(prints) + box.pips_in(ink.prints_of(throw)) <= box.target
    }
  }

  trails = @solution.map(ink.prints_of)
  for choice in 1..(1 << trails.size) {
    invariant every earlier in 1..choice { not would_solve(@sheet, prints, @throws_in(earlier)) }

    chosen = chosen_by(choice, trails.size)
    all = prints + chosen.flat_map(i => trails[i])
    spec throws = @throws_in(choice)
    prove throws == chosen.map(i => @solution[i])
    proof flat_map_same(chosen, i => trails[i], throws, ink.prints_of)
    spec added = throws.flat_map(ink.prints_of)
    prove all == prints + added
    prove every box in @sheet.boxes { box.total(all) == box.pips_in(prints) + box.pips_in(added) }
    if @sheet.verdict(all) == :solved {
      prove would_solve(@sheet, prints, throws)
      hinted = @solution[chosen[0]]
      prove throws[0] == hinted
      proof first_does_no_harm(@sheet, prints, throws)
      return hinted
    }
  }

  none
}
