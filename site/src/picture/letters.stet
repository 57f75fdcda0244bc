// Finds a place for the letter of each pencil mark that counts. Distances are in spots.
import math { tau }
import ../ink { Print, Spot }
import ../pose { Vector }
import ../sheet { Box, Sheet }
import ./camera { over_table }

// The box is the one that the mark counts in, and the middle is that of the letter's disc.
pub data Letter { box: Int, mark: Spot, middle: Spot }

pub const radius = 27

// A letter is beside its mark's cross, or at the edge of the first mark, which is full of pips.
const beside_cross = 37
const beside_pips = 72

// This far from a mark's cross, a letter is well outside its outline.
const clear_of_mark = 95

// How much paper the die in the hand can hide, around the spot that's behind its center.
const die_reach = 115

pub fn spot_behind(point: Vector) -> Spot {
  ink.spot_under(over_table.point_at(over_table.project(point), 0.0))
}

pub fn place(prints: [Print], sheet: Sheet, behind_die: Spot) -> List<Letter> {
  // Each mark that counts has one letter, which is its box's, and no other mark has any.
  claim result.map(letter => letter.mark)
    == prints.filter(print => sheet.box_at(print.center) is not none).map(print => print.center)
  claim every letter in result { sheet.box_at(letter.mark) == letter.box }

  // No two discs touch, and none is behind the die.
  claim every later in 0..result.size {
    every earlier in 0..later { are_apart(result[earlier].middle, result[later].middle, 56) }
  }

  claim every letter in result { are_apart(behind_die, letter.middle, 142) }

  var placed = List<Letter>()
  for order, print in prints {
    box = sheet.box_at(print.center) else continue
    nearest = if order == 0 { beside_pips } else { beside_cross }
    free = choices(print.center, nearest, sheet.boxes[box]).filter(middle => {
      are_apart(behind_die, middle, die_reach + radius)
        and placed.all(other => are_apart(other.middle, middle, 2 * radius + 2))
    })

    options = free.map(middle => Letter { box, mark: print.center, middle })
    placed.push(best_of(options, sheet.boxes[box], prints, placed))
  }

  placed
}

fn are_apart(one: Spot, other: Spot, distance: Int) -> Bool {
  (across, along) = (one.x - other.x, one.y - other.y)
  across * across + along * along >= distance * distance
}

fn gap(one: Spot, other: Spot) -> F64 { F64(one.x - other.x).hypot(F64(one.y - other.y)) }

// Rings of spots around a mark. The best come first, which are those that are nearest, and on the
// side that's toward the middle of its box.
fn choices(mark: Spot, nearest: Int, box: Box) -> List<Spot> {
  side = if 2 * mark.x < box.left + box.right { 1.0 } else { -1.0 }
  var spots = List<Spot>()
  for distance in nearest..nearest + 120 by 15 {
    for step in 0..24 {
      angle = tau / 24.0 * F64(if step % 2 == 0 { -step / 2 } else { (step + 1) / 2 })
      x = mark.x + (side * F64(distance) * angle.cos()).round().to_int_clamped()
      y = mark.y + (F64(distance) * angle.sin()).round().to_int_clamped()
      spots.push(Spot { x, y })
    }
  }

  spots
}

// The first option usually has no fault, which saves weighing the rest.
fn best_of(options: [Letter], box: Box, prints: [Print], placed: [Letter]) -> Letter {
  faultless = options.first_where(letter => not faults(letter, box, prints, placed).has(true))
  faultless
    else options.min_by(letter => faults(letter, box, prints, placed))
    else panic("there's no room for a letter")
}

// What could mislead about a letter's place, with the worst first.
fn faults(letter: Letter, box: Box, prints: [Print], placed: [Letter]) -> List<Bool> {
  (mark, middle) = (letter.mark, letter.middle)
  others = prints.map(print => print.center).filter(center => center != mark)
  rivals = others.filter(center => gap(center, middle) < gap(mark, middle) + 15.0)

  is_outside_box = not box.contains(middle)
  covers_cross = others.any(center => not are_apart(center, middle, beside_cross - 1))
  is_tangled = placed.any(other => letter.runs_under(other) or other.runs_under(letter))
  covers_pips = not are_apart(prints[0].center, middle, beside_pips - 1)
  suggests_wrong_box = rivals.any(center => not box.contains(center))
  suggests_wrong_mark = not rivals.is_empty()
  touches_other_mark = others.any(center => not are_apart(center, middle, clear_of_mark))
  [
    is_outside_box,
    covers_cross,
    is_tangled,
    covers_pips,
    suggests_wrong_box,
    suggests_wrong_mark,
    touches_other_mark,
  ]
}

// Whether the line from this letter to its mark would seem to lead to the other.
fn Letter.runs_under(self, other: Letter) -> Bool {
  for step in 0..=10 {
    x = @mark.x + (@middle.x - @mark.x) * step / 10
    y = @mark.y + (@middle.y - @mark.y) * step / 10
    if not are_apart(Spot { x, y }, other.middle, radius + 4) { return true }
  }

  false
}
