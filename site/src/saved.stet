// What the browser keeps between visits. Prints aren't saved, since the throws make them again.
import json { Json }
import storage
import ./attempt { Attempt, Stars }
import ./setter { SheetNumber }
import ./sheet { Sheet }
import ./throw { Throw }

// The attempt that was left on a sheet, and the most stars that any has earned there.
data Record { throws: List<Throw> = [], is_unaided: Bool = true, best: Stars = 0 }
Record is Json

data Progress { number: SheetNumber = 1, records: Map<Int, Record> = Map() }
Progress is Json

live progress = storage.slot("progress", Progress {})

pub live last_opened = @progress.value.number
pub live last_solved = @progress.value.records.keys().filter(n => best_stars(n) > 0).max() else 0

pub fn best_stars(number: Int) -> Stars { @progress.value.records.get(number)?.best else 0 }

pub fn attempt_at(number: Int, sheet: Sheet) -> Attempt {
  record = @progress.value.records.get(number) else return Attempt(sheet)
  Attempt.resumed(sheet, record.throws, record.is_unaided)
}

pub fn keep_place(number: SheetNumber) { @progress.change(it => it.number = number) }

pub fn keep_attempt(number: Int, attempt: Attempt, stars: Stars) {
  throws = attempt.throws()
  @progress.change(it => {
    best = max(stars, it.records.get(number)?.best else 0)
    it.records[number] = Record { throws, is_unaided: attempt.is_unaided, best }
  })
}
