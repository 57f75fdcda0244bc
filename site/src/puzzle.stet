// A sheet to play, with the throws that its setter solved it by.
import ./ink { Print, Spot }
import ./sheet { Box, Sheet }
import ./throw { Throw }

// Words that are penciled on the paper, centered on a spot.
pub data Note { text: Text, at: Spot }

pub data Puzzle { name: Text, advice: Text, sheet: Sheet, solution: List<Throw>, notes: List<Note> }

pub fn Puzzle.new(
  name: Str,
  advice: Str,
  boxes: [Box],
  solution: [Throw],
  notes: [Note] = [],
) -> Puzzle {
  sheet = Sheet.of(boxes) else panic("a puzzle's boxes overlap")
  Puzzle { name, advice, sheet, solution, notes }
}

pub fn Puzzle.par(self) -> Int { @solution.size }

// Finds some of the setter's throws that add just what these prints leave missing, and returns the
// first. So a hint still works after a throw of the player's own that had the same effect.
pub fn Puzzle.hint(self, prints: [Print]) -> Throw? {
  trails = @solution.map(ink.prints_of)

  // Each bit of a choice says whether one throw is in it.
  for choice in 1..(1 << trails.size) {
    chosen = List.filled_by(trails.size, i => i).filter(i => (choice >> i) & 1 == 1)
    if @sheet.verdict(prints + chosen.flat_map(i => trails[i])) == :solved {
      return @solution[chosen[0]]
    }
  }

  none
}
