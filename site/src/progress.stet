// What's kept between visits. Prints aren't, since the throws make them again.
import json { Json }
import ./attempt { Attempt, Stars, resumes_as_it_was_left }
import ./setter { SheetNumber }
import ./sheet { Sheet }
import ./source { SetUp, Source }
import ./throw { Throw }

// The attempt that was left on a sheet, and the most stars that any has earned there. The count of
// moves shows that a tab has played here, even if it has left the sheet as it found it. It leaves
// out hints, so that asking for one in one tab doesn't put away another's.
data Record {
  throws: List<Throw> = [],
  sources: List<Source> = [],
  is_unaided: Bool = true,
  best: Stars = 0,
  moves: Int = 0,
}

pub Record is Json

// Throws and their sources are saved as two lists, and an older game has only the first.
fn Record.set_ups(self) -> List<SetUp> {
  claim result.size == @throws.size
  claim every at, set_up in result {
    set_up.throw == @throws[at]
      and set_up.source == (@sources.get(at) else Source.assumed(@is_unaided))
  }

  List.filled_by(@throws.size, at => SetUp {
    throw: @throws[at],
    source: @sources.get(at) else Source.assumed(@is_unaided),
  })
}

pub type Progress { pub readonly number: SheetNumber = 1, records: Map<Int, Record> = Map() }
  // A star that has been won is never lost.
  claim every method {
    every sheet: Int { @best_stars(sheet) >= old @best_stars(sheet) }
  }

pub Progress is Json

pub fn Progress.new() -> Progress { Progress {} }

// Damage to one sheet's record costs that sheet's attempt, and leaves the rest. Returns none for
// text that isn't JSON at all.
pub fn Progress.read(text: Str) -> Progress? {
  if json.try_decode<Progress>(text) is some(whole) { return whole }
  doc = json.parse(text) catch _ { return none }
  var records = Map<Int, Record>()
  for entry in doc.at("records").as_list() else json.no_items {
    if entry.item(0).as_int() is some(number) { records[number] = salvaged(entry.item(1)) }
  }

  Progress { number: doc.at("number").decode<SheetNumber>() catch _ { 1 }, records }
}

// What's saved, less the sheet that was open, whose loss costs the player nothing.
data Earned { records: Map<Int, Record> = Map() }
Earned is Json

// Whether reading this text has to leave out any throws or stars.
pub fn is_damaged(text: Str) -> Bool { json.try_decode<Earned>(text) is none }

fn salvaged(record: json.Node) -> Record {
  record.decode<Record>() catch _ {
    Record { best: record.at("best").decode<Stars>() catch _ { 0 } }
  }
}

pub fn Progress.best_stars(self, number: Int) -> Stars {
  claim result == if @records.get(number) is some(record) { record.best } else { 0 }

  @records.get(number)?.best else 0
}

pub fn Progress.last_solved(self) -> Int {
  claim result == 0 or @best_stars(result) > 0
  claim every number: Int { number <= result or @best_stars(number) == 0 }

  @records.keys().filter(n => @best_stars(n) > 0).max() else 0
}

pub fn Progress.moves_on(self, number: Int) -> Int { @records.get(number)?.moves else 0 }

pub fn Progress.throws_on(self, number: Int) -> List<Throw> { @records.get(number)?.throws else [] }

pub fn Progress.is_unaided_at(self, number: Int) -> Bool {
  @records.get(number)?.is_unaided else true
}

pub fn Progress.attempt_at(self, number: Int, sheet: Sheet) -> Attempt {
  claim result.is_unaided == @is_unaided_at(number)

  record = @records.get(number) else return Attempt(sheet)
  Attempt.resumed(sheet, record.set_ups(), record.is_unaided)
}

pub fn Progress.keep_place(edit self, number: SheetNumber) {
  claim @number == number and identical(@records, old @records)

  @number = number
}

pub fn Progress.keep_attempt(edit self, number: Int, attempt: Attempt, par: Int) {
  claim if @attempt_at(number, attempt.sheet) returns resumed { resumed == attempt }
  claim @best_stars(number) == max(old @best_stars(number), attempt.stars(par))
  claim (@moves_on(number) != old @moves_on(number))
    == (attempt.is_unaided or attempt.throws() != old @throws_on(number))
  claim every other: Int {
    other == number or @records.get(other) == old @records.get(other)
  }

  claim @number == old @number

  best = max(attempt.stars(par), @best_stars(number))
  is_hint = not attempt.is_unaided and attempt.throws() == @throws_on(number)
  moves = @moves_on(number) +% (if is_hint { 0 } else { 1 })
  @records[number] = Record {
    throws: attempt.throws(),
    sources: attempt.set_ups().map(set_up => set_up.source),
    is_unaided: attempt.is_unaided,
    best,
    moves,
  }

  proof resumes_as_it_was_left(attempt)
}
