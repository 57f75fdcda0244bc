// The paper and its boxes, measured in spots.
import ./die
import ./ink { Print, Spot }

pub const paper_left = -600
pub const paper_right = 600
pub const paper_near = 0
pub const paper_far = 1100

// A box that asks for 0 has to be kept clean.
pub data Box { left: Int, right: Int, near: Int, far: Int, target: Int }
  where paper_left <= left < right <= paper_right
    and paper_near <= near < far <= paper_far
    and target >= 0

// A box owns its left and near lines, and leaves the other two to its neighbors.
pub fn Box.contains(self, spot: Spot) -> Bool {
  @left <= spot.x < @right and @near <= spot.y < @far
}

pub fn Box.is_apart_from(self, other: Box) -> Bool {
  @right <= other.left or other.right <= @left or @far <= other.near or other.far <= @near
}

// The faces that were printed in the box, in the order that they landed.
pub fn Box.faces(self, prints: [Print]) -> List<Int> {
  prints.filter(print => @contains(print.center)).map(print => Int(print.face))
}

// A box's total, for the lists that proofs put together.
pub spec fn Box.pips_in(self, prints: [Print]) -> Int {
  claim result >= 0

  prints.sum(print => if @contains(print.center) { Int(print.face) } else { 0 })
}

pub fn Box.total(self, prints: [Print]) -> Int {
  claim result == @pips_in(prints)
  claim result == @faces(prints).sum()
  claim result == prints.sum(print => {
    is_inside = @left <= print.center.x < @right and @near <= print.center.y < @far
    if is_inside { die.pips(print.face).size } else { 0 }
  })

  var total = 0
  for print in prints {
    if @contains(print.center) { total += print.face }
  }

  total
}

pub type Standing = short | exact | over

pub fn Box.standing(self, prints: [Print]) -> Standing {
  claim (result == :exact) == (@total(prints) == @target)
  claim (result == :over) == (@total(prints) > @target)

  total = @total(prints)
  if total < @target { :short } else if total == @target { :exact } else { :over }
}

pub type Sheet { pub readonly boxes: List<Box> }
  claim every later in 0..@boxes.size {
    every earlier in 0..later { @boxes[earlier].is_apart_from(@boxes[later]) }
  }

// Returns none if any two of the boxes overlap.
pub fn Sheet.of(boxes: [Box]) -> Sheet? {
  spec are_apart = every later in 0..boxes.size {
    every earlier in 0..later { boxes[earlier].is_apart_from(boxes[later]) }
  }

  claim (result is not none) == are_apart
  claim if result is some(sheet) { sheet.boxes == boxes }

  for later, box in boxes {
    if not boxes[..later].all(other => other.is_apart_from(box)) { return none }
  }

  Sheet { boxes }
}

// The place in the list of the box that a print with this center counts in.
pub fn Sheet.box_at(self, center: Spot) -> Int? {
  claim every index, box in @boxes { (result == index) == box.contains(center) }
  claim if result is some(index) { 0 <= index < @boxes.size }

  @boxes.find_where(box => box.contains(center))
}

// No print is ever counted in two boxes, even if its center is on the line between them.
pub proof fn counts_once(sheet: Sheet, print: Print, one: Int, other: Int) {
  require 0 <= one < other < sheet.boxes.size

  claim sheet.boxes[one].total([print]) == 0 or sheet.boxes[other].total([print]) == 0
}

// What these prints add to each box.
pub fn Sheet.totals(self, prints: [Print]) -> List<Int> {
  claim result.size == @boxes.size
  claim every index, box in @boxes { result[index] == box.pips_in(prints) }

  @boxes.map(box => box.total(prints))
}

// What each box still asks for.
pub fn Sheet.missing(self, prints: [Print]) -> List<Int> {
  claim result.size == @boxes.size
  claim every index, box in @boxes { result[index] == box.target - box.pips_in(prints) }

  @boxes.map(box => box.target - box.total(prints))
}

pub type Verdict = unfinished | solved | spoiled

pub fn Sheet.verdict(self, prints: [Print]) -> Verdict {
  claim (result == :solved) == every box in @boxes { box.total(prints) == box.target }
  claim (result == :spoiled) == any box in @boxes { box.total(prints) > box.target }

  if @boxes.any(box => box.standing(prints) == :over) { return :spoiled }
  if @boxes.all(box => box.standing(prints) == :exact) { :solved } else { :unfinished }
}
