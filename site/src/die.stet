// The numbering of the die, and the 24 ways to hold it.
import json { Json }

pub type Face = Int where 1 <= it <= 6

// Where a face's pips are. Each is -1, 0 or 1 steps toward the face's heading, and then to the left
// of that, as seen from outside the die.
pub table pips(face: Face) -> List<(Int, Int)> {
  1 => [(0, 0)]
  2 => [(-1, -1), (1, 1)]
  3 => [(-1, -1), (0, 0), (1, 1)]
  4 => [(-1, -1), (-1, 1), (1, -1), (1, 1)]
  5 => [(-1, -1), (-1, 1), (0, 0), (1, -1), (1, 1)]
  6 => [(-1, -1), (0, -1), (1, -1), (-1, 1), (0, 1), (1, 1)]
}

claim every face: Face { pips(face).size == face }

// No pip hides another, and each has a twin across the face's middle, as on a real die.
claim every face: Face {
  every pip in pips(face) {
    pips(face).count(other => other == pip) == 1 and pips(face).has((-pip.0, -pip.1))
  }
}

// The neighbor that a face's pips are lined up with, which keeps them in place as the die turns.
pub fn heading(face: Face) -> Face {
  claim result != face and result != 7 - face

  if face is 1 | 6 { 2 } else { 1 }
}

// A side of the cube, named for where it points as the cube leaves the hand.
pub type Side = top | bottom | near | far | left | right

pub table opposite(side: Side) -> Side {
  :top    => :bottom
  :bottom => :top
  :near   => :far
  :far    => :near
  :left   => :right
  :right  => :left
}

// A quarter turn. The first four tip the top that way, and the last two turn it as seen from above.
pub type Turn = forward | back | left | right | clockwise | counterclockwise

// The faces that meet at each corner of a common Western die, read counterclockwise.
table is_corner(a: Face, b: Face, c: Face) -> Bool {
  1 | 2 | 3 => true
  1 | 3 | 5 => true
  1 | 5 | 4 => true
  1 | 4 | 2 => true
  6 | 3 | 2 => true
  6 | 5 | 3 => true
  6 | 4 | 5 => true
  6 | 2 | 4 => true
  _ | _ | _ => false
}

// The die's starting position, which says what face is on each side.
pub type Grip { top: Face, near: Face, right: Face }
  // However it's turned, it stays the same die, and never becomes its mirror image.
  claim is_corner(@top, @near, @right)
    or is_corner(@near, @right, @top)
    or is_corner(@right, @top, @near)

pub Grip is Json

pub fn Grip.new() -> Grip { Grip { top: 1, near: 2, right: 3 } }

pub fn Grip.face(self, side: Side) -> Face {
  match side {
    :top => @top
    :near => @near
    :right => @right
    :bottom => 7 - @top
    :far => 7 - @near
    :left => 7 - @right
  }
}

pub proof fn is_a_true_die(grip: Grip, side: Side, other: Side) {
  claim grip.face(side) + grip.face(opposite(side)) == 7
  claim if side != other { grip.face(side) != grip.face(other) }
}

pub fn Grip.side_of(self, face: Face) -> Side {
  claim @face(result) == face

  if face == @top { return :top }
  if face == @near { return :near }
  if face == @right { return :right }
  if face == 7 - @top { return :bottom }
  if face == 7 - @near { :far } else { :left }
}

// A turn takes the face on the first side to the second, and leaves the face on the third alone.
spec fn motion(turn: Turn) -> (Side, Side, Side) {
  match turn {
    :forward => (:top, :far, :left)
    :back => (:top, :near, :left)
    :left => (:top, :left, :far)
    :right => (:top, :right, :far)
    :clockwise => (:far, :right, :top)
    :counterclockwise => (:far, :left, :top)
  }
}

pub fn Grip.turned(self, turn: Turn) -> Grip {
  claim result.face(motion(turn).1) == @face(motion(turn).0)
  claim result.face(motion(turn).2) == @face(motion(turn).2)

  match turn {
    :forward => Grip { top: @near, near: @face(:bottom), right: @right }
    :back => Grip { top: @face(:far), near: @top, right: @right }
    :left => Grip { top: @right, near: @near, right: @face(:bottom) }
    :right => Grip { top: @face(:left), near: @near, right: @top }
    :clockwise => Grip { top: @top, near: @right, right: @face(:far) }
    :counterclockwise => Grip { top: @top, near: @face(:left), right: @near }
  }
}

// Returns none for two faces that don't share an edge.
pub fn Grip.showing(top: Face, near: Face) -> Grip? {
  claim (result is none) == (top == near or top + near == 7)
  claim if result is some(grip) { grip.face(:top) == top and grip.face(:near) == near }

  for right in [1, 2, 3, 4, 5, 6] {
    if is_corner(top, near, right) or is_corner(near, right, top) or is_corner(right, top, near) {
      return Grip { top, near, right }
    }
  }

  none
}

// The faces in the order that they come down, if the die rolls straight ahead.
pub fn Grip.rolling_order(self) -> List<Face> {
  [@face(:bottom), @face(:far), @face(:top), @face(:near)]
}
