// A sheet to play, with the throws that its setter solved it by.
import ./ink { Print, Spot }
import ./sheet { Box, Sheet }
import ./throw { Throw }

// Words that are penciled on the paper, centered on a spot. Those that point to where the die lands
// are only true while its first print is there.
pub data Note { text: Text, at: Spot, landing: Spot? = none }

pub fn Note.is_true_of(self, forecast: [Print]) -> Bool {
  @landing is none or @landing == forecast.first()?.center
}

pub data Puzzle { name: Text, advice: Text, sheet: Sheet, solution: List<Throw>, notes: List<Note> }

pub fn Puzzle.new(
  name: Str,
  advice: Str,
  boxes: [Box],
  solution: [Throw],
  notes: [Note] = [],
) -> Puzzle {
  sheet = Sheet.of(boxes) else panic("a puzzle's boxes overlap")
  Puzzle { name, advice, sheet, solution, notes }
}

pub fn Puzzle.par(self) -> Int { @solution.size }
