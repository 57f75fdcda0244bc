// A sheet to play, with the throws that its setter solved it by.
import ./sheet { Box, Sheet }
import ./throw { Throw }

pub data Puzzle { name: Text, advice: Text, sheet: Sheet, solution: List<Throw> }

pub fn Puzzle.new(name: Str, advice: Str, boxes: [Box], solution: [Throw]) -> Puzzle {
  sheet = Sheet.of(boxes) else panic("a puzzle's boxes overlap")
  Puzzle { name, advice, sheet, solution }
}

pub fn Puzzle.par(self) -> Int { @solution.size }
