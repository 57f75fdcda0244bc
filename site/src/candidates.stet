// The throws that a search may choose from on a sheet, worked out from the table of rolls.
import ./die { Grip, Side }
import ./ink { Spot }
import ./rolls { Roll, leeway }
import ./sheet { Box, Sheet }
import ./throw { Dial, Throw }

// A throw, and the pips that it should add to each box.
pub data Candidate { throw: Throw, pips: List<Int> }

// Every fifth setting of a dial, with the middle first, since a straight throw is easiest to read.
fn settings(dial: Dial) -> List<Int> {
  List.filled_by((dial.high - dial.low) / 5 + 1, i => dial.low + 5 * i).sorted_by(n => n.abs())
}

const aims: List<Int> = settings(:aim)
const places: List<Int> = settings(:place)
const spots_per_place = 10

const faces = [1, 2, 3, 4, 5, 6]
const grips: List<Grip> = faces.flat_map(top => faces.filter_map(near => Grip.showing(top, near)))

// A side of the cube that comes down in a box.
data Hit { index: Int, side: Side }

// Each adds some pips, and no more than a box asks for. No two add the same.
pub fn on(sheet: Sheet) -> List<Candidate> {
  var throws = Map<List<Int>, Throw>()
  for hits, throw in routes(sheet) {
    for grip in grips {
      var pips = List.filled(sheet.boxes.size, 0)
      for hit in hits { pips[hit.index] += grip.face(hit.side) }
      if hits.any(hit => pips[hit.index] > sheet.boxes[hit.index].target) { continue }
      if not throws.has(pips) { throws[pips] = Throw { ..throw, grip } }
    }
  }

  throws.map((pips, throw) => Candidate { throw, pips })
}

// One setting of the dials for each run of hits that the table has. The grip can't change those.
fn routes(sheet: Sheet) -> Map<List<Hit>, Throw> {
  var found = Map<List<Hit>, Throw>()
  for straight in rolls.all {
    for aim in aims {
      roll = straight.aimed(aim)
      for place in places {
        hits = hits_of(sheet, roll, place) else continue
        if not hits.is_empty() and not found.has(hits) {
          found[hits] = Throw { ..roll.throw, place }
        }
      }
    }
  }

  found
}

// Returns none if a print is so near a box's line that the table can't tell which side it's on.
fn hits_of(sheet: Sheet, roll: Roll, place: Int) -> List<Hit>? {
  var hits = List<Hit>()
  for slap in roll.slaps {
    center = Spot { x: slap.center.x + spots_per_place * place, y: slap.center.y }
    for index, box in sheet.boxes {
      if not is_inside(center, box, -leeway) { continue }
      if not is_inside(center, box, leeway) { return none }
      hits.push(Hit { index, side: slap.side })
    }
  }

  hits
}

fn is_inside(spot: Spot, box: Box, inset: Int) -> Bool {
  box.left + inset <= spot.x < box.right - inset and box.near + inset <= spot.y < box.far - inset
}
