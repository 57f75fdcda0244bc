// Finds a place for the letter of each pencil mark that counts. Distances are in spots.
import math { tau }
import ../ink { Print, Spot }
import ../pose { Vector }
import ../sheet { Box, Sheet }
import ./camera { over_table }

// The box is the one that the mark counts in, and the middle is that of the letter's disc.
pub data Letter { box: Int, mark: Spot, middle: Spot }

pub const radius = 27.0

// Each disc has a rim that sticks out about a spot, so two of them need this much between them.
const room_for_rims = 2.0

// A letter is beside its mark's cross, or at the edge of the first mark, which is full of pips.
const beside_cross = 37.0
const beside_pips = 72.0

// A place is rounded to whole spots, which can bring it almost this much nearer to its mark.
const rounding = 1.0

// This far from a mark's cross, a letter is well outside its outline.
const clear_of_mark = 95.0

// A cross that's less than this much further from a letter than its own looks about as near.
const plainly_further = 15.0

// The line to a letter is about this wide, and seems to touch a disc that it passes any closer to.
const line_width = 4.0

// How much paper the die in the hand can hide, around the spot that's behind its center.
const die_reach = 115.0

pub fn spot_behind(point: Vector) -> Spot {
  ink.spot_under(over_table.point_at(over_table.project(point), 0.0))
}

pub fn place(prints: [Print], sheet: Sheet, behind_die: Spot) -> List<Letter> {
  // Each mark that counts has one letter, which is its box's, and no other mark has any.
  claim result.map(letter => letter.mark)
    == prints.filter(print => sheet.box_at(print.center) is not none).map(print => print.center)
  claim every letter in result { sheet.box_at(letter.mark) == letter.box }

  // These two give their distances as numbers, so that a changed constant can't change them.
  // No two discs touch: 56 is two radiuses of 27, and 2 for the rims.
  claim every later in 0..result.size {
    every earlier in 0..later { gap(result[earlier].middle, result[later].middle) >= 56.0 }
  }

  // No disc is behind the die: 142 is the die's reach of 115, and one radius.
  claim every letter in result { gap(behind_die, letter.middle) >= 142.0 }

  var placed = List<Letter>()
  for order, print in prints {
    box = sheet.box_at(print.center) else continue
    nearest = if order == 0 { beside_pips } else { beside_cross }
    free = choices(print.center, nearest, sheet.boxes[box]).filter(middle => {
      gap(behind_die, middle) >= die_reach + radius
        and placed.all(other => gap(other.middle, middle) >= 2.0 * radius + room_for_rims)
    })

    options = free.map(middle => Letter { box, mark: print.center, middle })
    placed.push(best_of(options, sheet.boxes[box], prints, placed))
  }

  placed
}

fn gap(one: Spot, other: Spot) -> F64 {
  (across, along) = (F64(one.x - other.x), F64(one.y - other.y))
  (across * across + along * along).sqrt()
}

// The rings are about half a radius apart, and there are enough for the last to clear the die, even
// around a mark that's right behind it.
const ring_spacing = 15.0
const rings = 8

// A ring has 24 spots, which is enough for their discs to overlap, even on the last ring.
// They're counted in notches from the side that faces the middle of the box, and tried in this
// order, which turns as little as it can, and away from the player first.
const notches = [
  0, 1, -1, 2, -2, 3, -3, 4, -4, 5, -5, 6, -6, 7, -7, 8, -8, 9, -9, 10, -10, 11, -11, 12,
]

// Rings of spots around a mark. The best come first, which are those that are nearest, and on the
// side that's toward the middle of its box.
fn choices(mark: Spot, nearest: F64, box: Box) -> List<Spot> {
  side = if 2 * mark.x < box.left + box.right { 1.0 } else { -1.0 }
  var spots = List<Spot>()
  for ring in 0..rings {
    distance = nearest + ring_spacing * F64(ring)
    for notch in notches {
      angle = tau / F64(notches.size) * F64(notch)
      x = mark.x + (side * distance * angle.cos()).round().to_int_clamped()
      y = mark.y + (distance * angle.sin()).round().to_int_clamped()
      spots.push(Spot { x, y })
    }
  }

  spots
}

// What could mislead about a letter's place. Each costs more than all those below it together.
table Fault           | cost: Int {
  outside_box         | 64
  covers_cross        | 32
  tangled             | 16
  covers_pips         | 8
  suggests_wrong_box  | 4
  suggests_wrong_mark | 2
  touches_other_mark  | 1
}

// The first of the options whose faults cost least. One near the start usually has none, which
// saves weighing the rest.
fn best_of(options: [Letter], box: Box, prints: [Print], placed: [Letter]) -> Letter {
  options.first_where(letter => faults(letter, box, prints, placed).is_empty())
    else options.min_by(letter => faults(letter, box, prints, placed).sum(fault => fault.cost))
    else panic("there's no room for a letter")
}

fn faults(letter: Letter, box: Box, prints: [Print], placed: [Letter]) -> List<Fault> {
  (mark, middle) = (letter.mark, letter.middle)
  others = prints.map(print => print.center).filter(center => center != mark)
  rivals = others.filter(center => gap(center, middle) < gap(mark, middle) + plainly_further)

  Fault.all.filter(fault => match fault {
    :outside_box => not box.contains(middle)
    :covers_cross => others.any(center => gap(center, middle) < beside_cross - rounding)
    :tangled => placed.any(other => letter.runs_under(other) or other.runs_under(letter))
    :covers_pips => gap(prints[0].center, middle) < beside_pips - rounding
    :suggests_wrong_box => rivals.any(center => not box.contains(center))
    :suggests_wrong_mark => not rivals.is_empty()
    :touches_other_mark => others.any(center => gap(center, middle) < clear_of_mark)
  })
}

// Whether the line from this letter to its mark would seem to lead to the other. It looks at every
// tenth of the line, which even on the longest is less than a radius.
fn Letter.runs_under(self, other: Letter) -> Bool {
  for tenth in 0..=10 {
    x = @mark.x + (@middle.x - @mark.x) * tenth / 10
    y = @mark.y + (@middle.y - @mark.y) * tenth / 10
    if gap(Spot { x, y }, other.middle) < radius + line_width { return true }
  }

  false
}
