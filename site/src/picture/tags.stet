// Finds a place for each box's tag, as near to it as can be without hiding anything that counts.
// They keep clear of everywhere that such a print could lie, so they never have to move.
import vectors { vec2 }
import ../ink { Spot }
import ../sheet { Box, Sheet }
import ./camera { Point, on_paper, over_table }

// How far the corner of a print or a pencil mark can be from its center, in spots.
const print_reach = 62

const pin_inset = 45

// The largest that tabletop.css makes a tag's lettering, in the canvas's pixels.
const em = 0.029 * F64(camera.width)

// A rectangle on the canvas.
pub data Area { corner: Point, size: Point }

// Tags would rather keep off the usual throw's trail, and the strip where the die is held.
const busy_areas = [
  Area { corner: vec2(790.0, 510.0), size: vec2(120.0, 400.0) },
  Area { corner: vec2(0.0, 1040.0), size: vec2(1700.0, 300.0) },
]

fn Area.overlaps(self, other: Area) -> Bool {
  @corner.x < other.corner.x + other.size.x
    and other.corner.x < @corner.x + @size.x
    and @corner.y < other.corner.y + other.size.y
    and other.corner.y < @corner.y + @size.y
}

fn Area.middle(self) -> Point { @corner + @size / 2.0 }

fn Area.nearest(self, to: Point) -> Point {
  vec2(to.x.clamp(@corner.x, @corner.x + @size.x), to.y.clamp(@corner.y, @corner.y + @size.y))
}

// A string runs from the knot, which is on the edge of the tag's room, to a pin inside its box.
pub data Tag { box: Box, room: Area, knot: Point, pin: Spot }

pub fn place(sheet: Sheet) -> List<Tag> {
  inked = sheet.boxes.map(reach_of)
  choices = sheet.boxes.map(box => choices_for(box, inked))

  // A box that's hemmed in chooses late, so that it leaves its neighbors the places beside them.
  // But one box may do much better by going first, so each is tried there.
  order = List.filled_by(choices.size, index => index).sorted_by(index => cost(choices[index][0]))
  layouts = order.filter_map(first => take_turns([first] + order.filter(i => i != first), choices))
  layouts.min_by(layout => layout.sum(cost)) else panic("there's no room for the tags")
}

// Each box in turn takes the best of its choices that's still free.
fn take_turns(order: [Int], choices: [List<Tag>]) -> List<Tag>? {
  var placed = Map<Int, Tag>()
  for index in order {
    placed[index] =
      try choices[index].first_where(tag => placed.all((_, other) => are_apart(tag, other)))
  }

  List.filled_by(choices.size, index => placed[index])
}

fn pixel_of(x: Int, y: Int) -> Point { over_table.project(on_paper(Spot { x, y })) }

fn reach_of(box: Box) -> Area {
  (left, right) = (box.left - print_reach, box.right + print_reach)
  (near, far) = (box.near - print_reach, box.far + print_reach)
  corner = vec2(min(pixel_of(left, near).x, pixel_of(left, far).x), pixel_of(left, far).y)
  opposite = vec2(max(pixel_of(right, near).x, pixel_of(right, far).x), pixel_of(right, near).y)
  Area { corner, size: opposite - corner }
}

// Room for the most that the tag can say: "A keep clean", "A 18/17 ×" or "A 12/7 ×".
table ems_wide(target: Int) -> F64 {
  0     => 6.6
  1..=9 => 4.9
  else  => 5.5
}

// The best comes first.
fn choices_for(box: Box, inked: [Area]) -> List<Tag> {
  size = vec2(ems_wide(box.target), 1.5) * em
  var choices = List<Tag>()
  for x in 0..camera.width by 20 {
    for y in 0..camera.height by 20 {
      room = Area { corner: vec2(F64(x), F64(y)), size }
      fits = F64(x) + size.x <= F64(camera.width) and F64(y) + size.y <= F64(camera.height)
      if fits and not inked.any(area => area.overlaps(room)) { choices.push(tag_in(room, box)) }
    }
  }

  choices.sorted_by(cost)
}

fn middle_of(box: Box) -> Point {
  pixel_of((box.left + box.right) / 2, (box.near + box.far) / 2)
}

fn tag_in(room: Area, box: Box) -> Tag {
  knot = room.nearest(middle_of(box))
  under = ink.spot_under(over_table.point_at(knot, 0.0))
  pin = Spot {
    x: under.x.clamp(box.left + pin_inset, box.right - pin_inset),
    y: under.y.clamp(box.near + pin_inset, box.far - pin_inset),
  }

  Tag { box, room, knot, pin }
}

// A short string is best, from the middle of a side, since trails mostly run up the sheet.
fn cost(tag: Tag) -> Int {
  string = tag.knot - pixel_of(tag.pin.x, tag.pin.y)
  offset = tag.room.middle() - middle_of(tag.box)
  pixels = vec2(string.x, 2.0 * string.y).length() + 0.3 * (offset.x.abs() + offset.y.abs())
  pixels.to_int_clamped() + 150 * busy_areas.count(area => area.overlaps(tag.room))
}

// A string that ran under another tag, or close by it, would seem to be that one's.
fn are_apart(one: Tag, other: Tag) -> Bool {
  not (one.room.overlaps(other.room) or runs_by(one, other.room) or runs_by(other, one.room))
}

fn runs_by(tag: Tag, room: Area) -> Bool {
  pin = pixel_of(tag.pin.x, tag.pin.y)
  for step in 0..=40 {
    point = tag.knot.mix(pin, F64(step) / 40.0)
    if (room.nearest(point) - point).length() < 30.0 { return true }
  }

  false
}
