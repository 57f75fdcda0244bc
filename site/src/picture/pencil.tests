import ../book
import ../ink
import ../throw { Throw }

fn letters_on(number: Int, throw: Throw) -> List<Text> {
  letters(ink.prints_of(throw), book.puzzles[number - 1].sheet).map(((letter, _)) => letter)
}

expect letters_on(4, Throw { place: -21, tumble: 8 }) == ["A", "A"]

test "a mark on a line has the letter of the box to its right" {
  expect letters_on(12, Throw { place: -10 }) == ["H", "H", "E"]
  expect letters_on(12, Throw { place: -11 }) == ["G", "G", "D"]
}

test "each letter lies in the box that it names" (throw: Throw) {
  for puzzle in book.puzzles {
    for (letter, middle) in letters(ink.prints_of(throw), puzzle.sheet) {
      expect puzzle.sheet.box_at(ink.spot_under(middle)).map(words.letter) == letter
    }
  }
}
